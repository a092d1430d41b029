/* A character generator, which draws layers on a grid of characters. All text is UTF-8.
 * It isn't thread-safe, and it aborts if memory runs out. */
#ifndef CG_H
#define CG_H

#include <stdint.h>
#include <stdio.h>

typedef struct cg_templates cg_templates;
typedef struct {
  long line;
  const char *message;
} cg_error;

/* Loads a template file, whose format README.md gives. Returns NULL and sets *error if it's wrong. */
cg_templates *cg_load_templates(FILE *file, cg_error *error);
void cg_free_templates(cg_templates *templates);
size_t cg_template_count(const cg_templates *templates);
const char *cg_template_name(const cg_templates *templates, size_t index);

#endif
