/* What the library's own files share. */
#ifndef CG_INTERNAL_H
#define CG_INTERNAL_H

#include <stdlib.h>
#include "cg.h"

/* One picture of a template's animation. Its first run of underscores is the field for the text. */
typedef struct {
  int32_t frames;
  char *art;
} cg_step;

typedef enum { CG_LEFT, CG_CENTER, CG_RIGHT } cg_alignment;

typedef struct {
  char *name;
  int32_t column, row;
  cg_alignment alignment;
  cg_step *steps; /* There's at least one. */
  size_t step_count;
  int64_t loop_frames; /* The sum of the steps' frames. */
} cg_template;

struct cg_templates {
  int32_t columns, rows;
  cg_template *items;
  size_t count;
};

const cg_template *cg_find_template(const cg_templates *templates, const char *name);

/* Returns `cut`, an offset in the text, or the start of the number that a cut there would split.
 * A number is a run of digits, with any single character but a space that's between two of them. */
size_t cg_cut_outside_number(const char *text, size_t size, size_t cut);

static inline void *cg_allocated(void *memory) {
  if (!memory) abort();
  return memory;
}

#endif
