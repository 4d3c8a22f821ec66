/*
 * checkdigit.h - check digits for customer numbers
 *
 * A customer number is a body of one or more digits, followed by one check digit.
 */
#ifndef CHECKDIGIT_H
#define CHECKDIGIT_H

#include <stddef.h>

enum cd_scheme { CD_LUHN, CD_MOD11, CD_WEIGHTED731, CD_VERHOEFF };

enum cd_status { CD_OK, CD_BAD_FORMAT, CD_BAD_CHECK, CD_NO_MEMORY };

/*
 * Copies the digits of a typed number to out, which needs strlen(typed) + 1 bytes.
 * Returns how many there are, or 0 if the text isn't a number.
 */
size_t cd_clean(const char *typed, char *out);

/* Returns the check digit, '0' to '9', for a body that has been cleaned. */
char cd_compute(enum cd_scheme scheme, const char *body);

/* Cleans a typed number and tests its check digit. */
enum cd_status cd_validate(enum cd_scheme scheme, const char *typed);

#endif
