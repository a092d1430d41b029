/* Finds where a text can be cut without splitting a number. */
#include <stdbool.h>
#include "internal.h"
#include "utf8.h"

/* Unicode 17's decimal digits (category Nd) come in runs of ten, which begin at these code points.
 * They have to be in order. */
static const uint32_t ZEROS[] = {
  0x0030, 0x0660, 0x06f0, 0x07c0, 0x0966, 0x09e6, 0x0a66, 0x0ae6, 0x0b66, 0x0be6, 0x0c66, 0x0ce6,
  0x0d66, 0x0de6, 0x0e50, 0x0ed0, 0x0f20, 0x1040, 0x1090, 0x17e0, 0x1810, 0x1946, 0x19d0, 0x1a80,
  0x1a90, 0x1b50, 0x1bb0, 0x1c40, 0x1c50, 0xa620, 0xa8d0, 0xa900, 0xa9d0, 0xa9f0, 0xaa50, 0xabf0,
  0xff10, 0x104a0, 0x10d30, 0x10d40, 0x11066, 0x110f0, 0x11136, 0x111d0, 0x112f0, 0x11450, 0x114d0,
  0x11650, 0x116c0, 0x116d0, 0x116da, 0x11730, 0x118e0, 0x11950, 0x11bf0, 0x11c50, 0x11d50, 0x11da0,
  0x11de0, 0x11f50, 0x16130, 0x16a60, 0x16ac0, 0x16b50, 0x16d70, 0x1ccf0, 0x1d7ce, 0x1d7d8, 0x1d7e2,
  0x1d7ec, 0x1d7f6, 0x1e140, 0x1e2f0, 0x1e4f0, 0x1e5f1, 0x1e950, 0x1fbf0,
};

static int compare_with_run(const void *code, const void *zero) {
  uint32_t wanted = *(const uint32_t *)code, first = *(const uint32_t *)zero;
  return wanted < first ? -1 : wanted >= first + 10;
}

static bool is_digit(const char *character) {
  uint32_t code = utf8_code_point(character);
  return bsearch(&code, ZEROS, sizeof ZEROS / sizeof *ZEROS, sizeof *ZEROS, compare_with_run) != NULL;
}

static bool is_in_number(const char *text, const char *end, const char *character) {
  if (is_digit(character)) return true;
  const char *next = utf8_next(character);
  return *character != ' ' && character > text && next < end && is_digit(utf8_previous(text, character)) &&
         is_digit(next);
}

size_t cg_cut_outside_number(const char *text, size_t size, size_t cut) {
  const char *at = text + cut, *end = text + size;
  if (at < end && is_in_number(text, end, at))
    while (at > text && is_in_number(text, end, utf8_previous(text, at))) at = utf8_previous(text, at);
  return (size_t)(at - text);
}
