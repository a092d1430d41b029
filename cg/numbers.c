/* Finds where a text can be cut without splitting a number. */
#include <stdbool.h>
#include "internal.h"

/* Unicode 17's decimal digits (category Nd) come in runs of ten, which begin at these code points.
 * They have to be in order. */
static const uint32_t ZEROS[] = {
  0x0030, 0x0660, 0x06f0, 0x07c0, 0x0966, 0x09e6, 0x0a66, 0x0ae6, 0x0b66, 0x0be6, 0x0c66, 0x0ce6,
  0x0d66, 0x0de6, 0x0e50, 0x0ed0, 0x0f20, 0x1040, 0x1090, 0x17e0, 0x1810, 0x1946, 0x19d0, 0x1a80,
  0x1a90, 0x1b50, 0x1bb0, 0x1c40, 0x1c50, 0xa620, 0xa8d0, 0xa900, 0xa9d0, 0xa9f0, 0xaa50, 0xabf0,
  0xff10, 0x104a0, 0x10d30, 0x10d40, 0x11066, 0x110f0, 0x11136, 0x111d0, 0x112f0, 0x11450, 0x114d0,
  0x11650, 0x116c0, 0x116d0, 0x116da, 0x11730, 0x118e0, 0x11950, 0x11bf0, 0x11c50, 0x11d50, 0x11da0,
  0x11de0, 0x11f50, 0x16130, 0x16a60, 0x16ac0, 0x16b50, 0x16d70, 0x1ccf0, 0x1d7ce, 0x1d7d8, 0x1d7e2,
  0x1d7ec, 0x1d7f6, 0x1e140, 0x1e2f0, 0x1e4f0, 0x1e5f1, 0x1e950, 0x1fbf0,
};

static uint32_t code_point(const char *character) {
  size_t size = cg_character_size(character);
  uint32_t code = (unsigned char)character[0];
  if (size > 1) code &= size == 2 ? 0x1f : size == 3 ? 0x0f : 0x07;
  for (size_t i = 1; i < size; i++) code = code << 6 | (character[i] & 0x3f);
  return code;
}

static int compare_with_run(const void *code, const void *zero) {
  uint32_t wanted = *(const uint32_t *)code, first = *(const uint32_t *)zero;
  return wanted < first ? -1 : wanted >= first + 10;
}

static bool is_digit(const char *character) {
  uint32_t code = code_point(character);
  return bsearch(&code, ZEROS, sizeof ZEROS / sizeof *ZEROS, sizeof *ZEROS, compare_with_run) != NULL;
}

static const char *previous(const char *text, const char *character) {
  do character--;
  while (character > text && (*character & 0xc0) == 0x80);
  return character;
}

static bool is_in_number(const char *text, const char *end, const char *character) {
  if (is_digit(character)) return true;
  const char *next = character + cg_character_size(character);
  return *character != ' ' && character > text && next < end && is_digit(previous(text, character)) &&
         is_digit(next);
}

size_t cg_size_before_cut(const char *text, size_t size, size_t count) {
  const char *cut = text, *end = text + size;
  for (; count > 0 && cut < end; count--) cut += cg_character_size(cut);
  if (cut < end && is_in_number(text, end, cut))
    while (cut > text && is_in_number(text, end, previous(text, cut))) cut = previous(text, cut);
  return (size_t)(cut - text);
}
