// The C side of legacy.stet, which calls the old module.
// files: legacy
// cc: -Ilegacy legacy/checkdigit.c
#include <stdlib.h>
#include "checkdigit.h"
#include "stet.h"

static enum cd_scheme old_scheme(Scheme scheme) {
  switch (scheme) {
    case Scheme_luhn: return CD_LUHN;
    case Scheme_mod11: return CD_MOD11;
    case Scheme_weighted731: return CD_WEIGHTED731;
    case Scheme_verhoeff: return CD_VERHOEFF;
  }
  abort();
}

// stet_allocate zeroes its memory, which ends the string.
static const char *c_string(Bytes bytes) {
  char *string = stet_allocate(bytes.size + 1);
  for (size_t i = 0; i < bytes.size; i++) string[i] = (char)bytes.data[i];
  return string;
}

static TextOrNone legacy_clean(Bytes typed) {
  char *digits = stet_allocate(typed.size + 1);
  size_t size = cd_clean(c_string(typed), digits);
  return (TextOrNone){.is_some = size > 0, .value = {digits, size}};
}

static bool legacy_accepts(Scheme scheme, Bytes typed) {
  enum cd_status status = cd_validate(old_scheme(scheme), c_string(typed));
  // Taking this for a refusal would leave an issued number off the exception list.
  if (status == CD_NO_MEMORY) abort();
  return status == CD_OK;
}
