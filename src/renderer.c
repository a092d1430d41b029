// The glue between renderer.stet and the library in cg/.
// files: cg
// cc: -Icg cg/templates.c cg/screen.c cg/numbers.c
#include <pthread.h>
#include <signal.h>
#include <stdlib.h>
#include <unistd.h>
#include "cg.h"
#include "stet.h"

struct Renderer {
  cg_templates *templates;
  cg_screen *screen;     // NULL until the first reset.
  pthread_mutex_t lock;  // The glue may be called on any thread, and the library isn't thread-safe.
};

static StetOutcome renderer_Renderer_open(Text template_file, StetOutcome ok(Renderer *result)) {
  FILE *file = fmemopen((void *)template_file.data, template_file.size, "r");
  if (!file) abort();
  cg_error error;
  cg_templates *templates = cg_load_templates(file, &error);
  fclose(file);
  if (!templates)
    return fail_with_BadTemplates((BadTemplates){.line = error.line, .message = stet_string(error.message)});

  Renderer *self = malloc(sizeof *self);
  if (!self) abort();
  *self = (Renderer){.templates = templates};
  pthread_mutex_init(&self->lock, NULL);
  signal(SIGALRM, SIG_DFL);  // Whoever started the keeper may have had it ignored.
  return ok(self);
}

static void renderer_free_Renderer(Renderer *self) {
  pthread_mutex_destroy(&self->lock);
  if (self->screen) cg_free_screen(self->screen);
  cg_free_templates(self->templates);
  free(self);
}

static TextList renderer_Renderer_template_names(Renderer *self) {
  TextList names = {0};
  for (size_t i = 0; i < cg_template_count(self->templates); i++)
    stet_push(&names, stet_string(cg_template_name(self->templates, i)));
  return names;
}

// Stet can't interrupt a call, so if the library is stuck, an alarm ends this whole process. The
// time is renderer.stet's answer_limit.
enum { ANSWER_LIMIT_SECONDS = 1 };

// Returns false, without the lock, if the keeper has given up on this call. Later calls may have
// overtaken it and put the layers back, and it would undo their work.
static bool enter_library(Renderer *self) {
  pthread_mutex_lock(&self->lock);
  if (stet_is_canceled()) {
    pthread_mutex_unlock(&self->lock);
    return false;
  }
  alarm(ANSWER_LIMIT_SECONDS);
  return true;
}

static void leave_library(Renderer *self) {
  alarm(0);
  pthread_mutex_unlock(&self->lock);
}

static StetOutcome renderer_Renderer_reset(Renderer *self, StetOutcome ok(void)) {
  if (!enter_library(self)) return fail_with_Refusal(Refusal_needs_reset);
  if (self->screen) cg_free_screen(self->screen);
  self->screen = cg_new_screen(self->templates);
  leave_library(self);
  return ok();
}

// Returns false, without the lock, if the call is too late or there's no screen yet.
static bool enter_library_if_reset(Renderer *self) {
  if (!enter_library(self)) return false;
  if (self->screen) return true;
  leave_library(self);
  return false;
}

// Returns the call's outcome for the status that the library gave.
static StetOutcome leave_library_with(Renderer *self, cg_status status, StetOutcome ok(void)) {
  leave_library(self);
  switch (status) {
    case CG_OK: return ok();
    case CG_NO_SUCH_TEMPLATE: return fail_with_Refusal(Refusal_no_such_template);
    case CG_NO_SUCH_LAYER: return fail_with_Refusal(Refusal_no_such_layer);
  }
  abort();
}

static StetOutcome renderer_Renderer_build(Renderer *self, Text layer, Text template, StetOutcome ok(void)) {
  if (!enter_library_if_reset(self)) return fail_with_Refusal(Refusal_needs_reset);
  return leave_library_with(self, cg_build(self->screen, layer.data, template.data), ok);
}

static StetOutcome renderer_Renderer_set_text(Renderer *self, Text layer, Text text, StetOutcome ok(void)) {
  if (!enter_library_if_reset(self)) return fail_with_Refusal(Refusal_needs_reset);
  return leave_library_with(self, cg_set_text(self->screen, layer.data, text.data), ok);
}

static StetOutcome renderer_Renderer_set_frame(Renderer *self, Text layer, int64_t frame, StetOutcome ok(void)) {
  if (!enter_library_if_reset(self)) return fail_with_Refusal(Refusal_needs_reset);
  return leave_library_with(self, cg_set_frame(self->screen, layer.data, (uint64_t)frame), ok);
}

static StetOutcome renderer_Renderer_take_on(Renderer *self, Text layer, StetOutcome ok(void)) {
  if (!enter_library_if_reset(self)) return fail_with_Refusal(Refusal_needs_reset);
  return leave_library_with(self, cg_take_on(self->screen, layer.data), ok);
}

static StetOutcome renderer_Renderer_take_off(Renderer *self, Text layer, StetOutcome ok(void)) {
  if (!enter_library_if_reset(self)) return fail_with_Refusal(Refusal_needs_reset);
  return leave_library_with(self, cg_take_off(self->screen, layer.data), ok);
}

static StetOutcome renderer_Renderer_draw(Renderer *self, StetOutcome ok(Text result)) {
  if (!enter_library_if_reset(self)) return fail_with_Refusal(Refusal_needs_reset);
  char *data;
  size_t size;
  FILE *output = open_memstream(&data, &size);
  if (!output) abort();
  cg_draw(self->screen, output);
  leave_library(self);
  if (ferror(output) || fclose(output) != 0) abort();

  Text picture = stet_text(data, size);
  free(data);
  return ok(picture);
}
