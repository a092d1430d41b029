/* hangs.py builds a copy of the keeper whose glue includes this, so that the real library can hang.
 * A layer's text that begins with ! sets the fault:
 *   !stuck CALL   the next such call loops without end, inside the library */
#include <stdbool.h>
#include <string.h>

static char fault[32];

static void set_fault(const char *text) { sscanf(text, "!%31[^\n]", fault); }

static bool is_fault(const char *kind, const char *call) {
  char name[sizeof fault];
  snprintf(name, sizeof name, "%s %s", kind, call);
  return strcmp(fault, name) == 0;
}

static void in_library(const char *call) {
  for (volatile bool is_stuck = is_fault("stuck", call); is_stuck;) {}
}

#define cg_set_text(screen, layer, text) (set_fault(text), in_library("set_text"), cg_set_text(screen, layer, text))
