/* A character generator, which draws layers on a grid of characters. All text is UTF-8.
 * It isn't thread-safe, and it aborts if memory runs out. */
#ifndef CG_H
#define CG_H

#include <stdint.h>
#include <stdio.h>

typedef struct cg_templates cg_templates;
typedef struct {
  long line;
  const char *message;
} cg_error;

/* Loads a template file, whose format README.md gives. Returns NULL and sets *error if it's wrong. */
cg_templates *cg_load_templates(FILE *file, cg_error *error);
void cg_free_templates(cg_templates *templates);
size_t cg_template_count(const cg_templates *templates);
const char *cg_template_name(const cg_templates *templates, size_t index);

typedef struct cg_screen cg_screen;
typedef enum { CG_OK, CG_NO_SUCH_TEMPLATE, CG_NO_SUCH_LAYER } cg_status;

/* Makes a screen with no layers. The templates have to outlive it. */
cg_screen *cg_new_screen(const cg_templates *templates);
void cg_free_screen(cg_screen *screen);

/* Builds a layer that's off air, at frame 0 and with no text, in place of any with that name. */
cg_status cg_build(cg_screen *screen, const char *layer, const char *template_name);
cg_status cg_set_text(cg_screen *screen, const char *layer, const char *text);
/* The animation loops, so any frame will do. */
cg_status cg_set_frame(cg_screen *screen, const char *layer, uint64_t frame);
/* Puts a layer on air, on top of the others. */
cg_status cg_take_on(cg_screen *screen, const char *layer);
cg_status cg_take_off(cg_screen *screen, const char *layer);

/* Writes the picture as one line for each row, leaving out the blanks at its end. */
void cg_draw(const cg_screen *screen, FILE *output);

#endif
