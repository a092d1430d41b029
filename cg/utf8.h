/* Steps through UTF-8. A character is a code point. The text has to be valid, and a zero byte has to
 * end the string that it's part of. */
#ifndef CG_UTF8_H
#define CG_UTF8_H

#include <stdbool.h>
#include <stddef.h>
#include <stdint.h>

static inline bool utf8_is_continuation(char byte) { return (byte & 0xc0) == 0x80; }

static inline size_t utf8_character_size(const char *character) {
  size_t size = 1;
  while (utf8_is_continuation(character[size])) size++;
  return size;
}

static inline const char *utf8_next(const char *character) { return character + utf8_character_size(character); }

/* The character can't be the text's first. */
static inline const char *utf8_previous(const char *text, const char *character) {
  do character--;
  while (character > text && utf8_is_continuation(*character));
  return character;
}

static inline uint32_t utf8_code_point(const char *character) {
  size_t size = utf8_character_size(character);
  uint32_t code = (unsigned char)character[0];
  if (size > 1) code &= size == 2 ? 0x1f : size == 3 ? 0x0f : 0x07;
  for (size_t i = 1; i < size; i++) code = code << 6 | (character[i] & 0x3f);
  return code;
}

static inline size_t utf8_character_count(const char *text, size_t size) {
  size_t count = 0;
  for (size_t at = 0; at < size; at += utf8_character_size(text + at)) count++;
  return count;
}

/* Returns the size of the text's first `count` characters, or of all of it if it has fewer. */
static inline size_t utf8_size_of_first(const char *text, size_t size, size_t count) {
  size_t at = 0;
  for (; count > 0 && at < size; count--) at += utf8_character_size(text + at);
  return at;
}

#endif
