/* hangs.py builds a copy of the keeper whose glue includes this, so that the real library can hang.
 * A layer's text that begins with ! sets the fault, as does a template file that begins with #!.
 *   !stuck CALL   the next such call loops without end, inside the library
 *   !late CALL    the next such call is held up on its way in, so that later ones overtake it
 *   !late CALL except LAYER...   the same, for the next such call that isn't on one of those layers
 *   !slow CALL    the next three such calls are each answered just in time
 *   !slow load    loading the templates takes longer than any call may */
#include <stdbool.h>
#include <string.h>
#include <unistd.h>

static struct {
  char kind[16], call[16], spared_layers[64];
} fault;

static void set_fault(const char *text) {
  if (*text != '!') return;
  memset(&fault, 0, sizeof fault);
  sscanf(text, "!%15s %15s except %63[^\n]", fault.kind, fault.call, fault.spared_layers);
}

static bool is_fault(const char *kind, const char *call) {
  return strcmp(fault.kind, kind) == 0 && strcmp(fault.call, call) == 0;
}

static bool is_spared(const char *layer) {
  char word[sizeof fault.spared_layers];
  int size;
  for (const char *rest = fault.spared_layers; sscanf(rest, "%s%n", word, &size) == 1; rest += size)
    if (strcmp(word, layer) == 0) return true;
  return false;
}

/* hangs.py puts this at the top of each of the glue's calls. `layer` is empty if the call has none. */
static void on_entry(const char *call, const char *layer) {
  static int late_calls;
  if (is_fault("late", call) && !is_spared(layer) && late_calls++ == 0) usleep(1500000);
}

static void in_library(const char *call) {
  static int slow_calls;
  if (is_fault("slow", call) && slow_calls++ < 3) usleep(600000);
  for (volatile bool is_stuck = is_fault("stuck", call); is_stuck;) {}
}

static void before_load(FILE *file) {
  char text[128];
  if (fscanf(file, "#%127[^\n]", text) == 1) set_fault(text);
  rewind(file);
  if (is_fault("slow", "load")) sleep(3);
}

#define cg_load_templates(file, error) (before_load(file), cg_load_templates(file, error))
#define cg_new_screen(...) (in_library("reset"), cg_new_screen(__VA_ARGS__))
#define cg_build(...) (in_library("build"), cg_build(__VA_ARGS__))
#define cg_set_text(screen, layer, text) (set_fault(text), in_library("set_text"), cg_set_text(screen, layer, text))
#define cg_set_frame(...) (in_library("set_frame"), cg_set_frame(__VA_ARGS__))
#define cg_take_on(...) (in_library("take_on"), cg_take_on(__VA_ARGS__))
#define cg_take_off(...) (in_library("take_off"), cg_take_off(__VA_ARGS__))
#define cg_draw(...) (in_library("draw"), cg_draw(__VA_ARGS__))
