/* What the library's own files share. */
#ifndef CG_INTERNAL_H
#define CG_INTERNAL_H

#include <stdlib.h>
#include "cg.h"

/* One picture of a template's animation. Its first run of underscores is the field for the text. */
typedef struct {
  int32_t frames;
  char *art;
} cg_step;

typedef enum { CG_LEFT, CG_CENTER, CG_RIGHT } cg_alignment;

typedef struct {
  char *name;
  int32_t column, row;
  cg_alignment alignment;
  cg_step *steps; /* There's at least one. */
  size_t step_count;
  int64_t loop_frames; /* The sum of the steps' frames. */
} cg_template;

struct cg_templates {
  int32_t columns, rows;
  cg_template *items;
  size_t count;
};

const cg_template *cg_find_template(const cg_templates *templates, const char *name);

/* Returns the size of the text's first `count` characters, less any number that goes on after them.
 * A number is a run of digits, with any single character but a space that's between two of them. */
size_t cg_size_before_cut(const char *text, size_t size, size_t count);

static inline size_t cg_character_size(const char *character) {
  size_t size = 1;
  while ((character[size] & 0xc0) == 0x80) size++;
  return size;
}

static inline void *cg_allocated(void *memory) {
  if (!memory) abort();
  return memory;
}

#endif
