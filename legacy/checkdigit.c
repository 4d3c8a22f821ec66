/*
 * checkdigit.c - check digits for customer numbers
 *
 * This is the module that is being replaced. Issued numbers depend on exactly what it does,
 * so its bug (see cd_compute) has to stay.
 */
#include "checkdigit.h"

#include <stdlib.h>
#include <string.h>

size_t cd_clean(const char *typed, char *out)
{
    size_t n = 0;

    for (; *typed; typed++) {
        switch (*typed) {
        case ' ': case '\t': case '-': case '.': case '/':
            break;
        case 'O': case 'o': /* letters that get typed for digits */
            out[n++] = '0';
            break;
        case 'I': case 'l':
            out[n++] = '1';
            break;
        default:
            if (*typed < '0' || *typed > '9')
                return 0;
            out[n++] = *typed;
        }
    }
    out[n] = '\0';
    return n;
}

/* Every other digit is doubled, starting with the last. */
static int luhn(const char *body, size_t n)
{
    int sum = 0, doubled = 1;

    while (n-- > 0) {
        int d = body[n] - '0';
        if (doubled && (d *= 2) > 9)
            d -= 9;
        sum = (sum + d) % 10;
        doubled = !doubled;
    }
    return (10 - sum) % 10;
}

/* Weights 2 to 7, repeating from the right. A check value of 10 is written as 0. */
static int mod11(const char *body, size_t n)
{
    int sum = 0, weight = 2;

    while (n-- > 0) {
        sum = (sum + (body[n] - '0') * weight) % 11;
        if (++weight > 7)
            weight = 2;
    }
    return sum < 2 ? 0 : 11 - sum;
}

/* Weights 7, 3 and 1, repeating from the left. */
static int weighted731(const char *body, size_t n)
{
    int sum = 0, weight = 7;
    size_t i;

    for (i = 0; i < n; i++) {
        sum = (sum + (body[i] - '0') * weight) % 10;
        weight = weight == 1 ? 7 : weight / 2;
    }
    return sum;
}

/* Combines two symmetries of a pentagon: 0 to 4 are rotations, and 5 to 9 are reflections. */
static int dihedral(int a, int b)
{
    if (a < 5)
        return (a + b) % 5 + (b < 5 ? 0 : 5);
    return (a - b + 10) % 5 + (b < 5 ? 5 : 0);
}

/* Each digit is shuffled once for each place that it stands to the left of the check digit. */
static int verhoeff(const char *body, size_t n)
{
    int product = 0, place = 0, i;

    while (n-- > 0) {
        int d = body[n] - '0';
        place = (place + 1) % 8;
        for (i = 0; i < place; i++)
            d = "1576283094"[d] - '0';
        product = dihedral(product, d);
    }
    return product < 5 ? (5 - product) % 5 : product;
}

char cd_compute(enum cd_scheme scheme, const char *body)
{
    size_t n;

    /*
     * THE BUG. Leading zeros were taken for padding, which they are in the two oldest schemes.
     * But dropping them moves every weight in 7-3-1, and Verhoeff shuffles a zero like any digit.
     */
    while (*body == '0')
        body++;
    n = strlen(body);

    switch (scheme) {
    case CD_LUHN:        return '0' + luhn(body, n);
    case CD_MOD11:       return '0' + mod11(body, n);
    case CD_WEIGHTED731: return '0' + weighted731(body, n);
    case CD_VERHOEFF:    return '0' + verhoeff(body, n);
    }
    abort();
}

enum cd_status cd_validate(enum cd_scheme scheme, const char *typed)
{
    enum cd_status status = CD_BAD_FORMAT;
    char *digits = malloc(strlen(typed) + 1);
    size_t n;

    if (digits == NULL)
        return CD_NO_MEMORY;
    n = cd_clean(typed, digits);
    if (n >= 2) {
        char given = digits[n - 1];
        digits[n - 1] = '\0';
        status = cd_compute(scheme, digits) == given ? CD_OK : CD_BAD_CHECK;
    }
    free(digits);
    return status;
}
