// The glue between renderer.stet and the library in cg/.
// files: cg
// cc: -Icg cg/templates.c
#include <stdlib.h>
#include "cg.h"
#include "stet.h"

struct Renderer {
  cg_templates *templates;
};

static StetOutcome renderer_Renderer_open(Text template_file, StetOutcome ok(Renderer *result)) {
  FILE *file = fmemopen((void *)template_file.data, template_file.size, "r");
  if (!file) abort();
  cg_error error;
  cg_templates *templates = cg_load_templates(file, &error);
  fclose(file);
  if (!templates)
    return fail_with_BadTemplates((BadTemplates){.line = error.line, .message = stet_string(error.message)});

  Renderer *self = malloc(sizeof *self);
  if (!self) abort();
  *self = (Renderer){.templates = templates};
  return ok(self);
}

static void renderer_free_Renderer(Renderer *self) {
  cg_free_templates(self->templates);
  free(self);
}

static TextList renderer_Renderer_template_names(Renderer *self) {
  TextList names = {0};
  for (size_t i = 0; i < cg_template_count(self->templates); i++)
    stet_push(&names, stet_string(cg_template_name(self->templates, i)));
  return names;
}
