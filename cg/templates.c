/* Loads the template file. Each parse_ function returns NULL, or else what's wrong with its line. */
#define _POSIX_C_SOURCE 200809L
#include <stdbool.h>
#include <string.h>
#include "internal.h"

enum { MAX_SCREEN_SIDE = 1000 };

static const char BLANKS[] = " \t";
static const char BYTE_ORDER_MARK[] = "\xef\xbb\xbf";

/* Ends the next word in place, and moves *rest past it. At the end of the line, the word is empty. */
static char *next_word(char **rest) {
  char *word = *rest + strspn(*rest, BLANKS);
  char *end = word + strcspn(word, BLANKS);
  *rest = *end ? end + 1 : end;
  *end = '\0';
  return word;
}

static bool next_number(char **rest, int32_t low, int32_t high, int32_t *number) {
  char *word = next_word(rest);
  if (!*word || word[strspn(word, "0123456789")]) return false;
  long long value = strtoll(word, NULL, 10); /* On overflow this is LLONG_MAX, which is too high. */
  if (value < low || value > high) return false;
  *number = (int32_t)value;
  return true;
}

static bool next_alignment(char **rest, cg_alignment *alignment) {
  char *word = next_word(rest);
  if (strcmp(word, "left") == 0) *alignment = CG_LEFT;
  else if (strcmp(word, "center") == 0) *alignment = CG_CENTER;
  else if (strcmp(word, "right") == 0) *alignment = CG_RIGHT;
  else return false;
  return true;
}

static bool has_control_character(const char *text) {
  for (const unsigned char *at = (const unsigned char *)text; *at; at++) {
    bool is_c1 = at[0] == 0xc2 && at[1] < 0xa0;
    if (*at < ' ' || *at == 0x7f || is_c1) return true;
  }
  return false;
}

static const char *parse_screen(cg_templates *templates, char *rest) {
  if (templates->columns) return "there's a screen line already";
  if (!next_number(&rest, 1, MAX_SCREEN_SIDE, &templates->columns) ||
      !next_number(&rest, 1, MAX_SCREEN_SIDE, &templates->rows) || *next_word(&rest))
    return "expected screen COLUMNS ROWS, each from 1 to 1000";
  return NULL;
}

static bool last_lacks_steps(const cg_templates *templates) {
  return templates->count > 0 && templates->items[templates->count - 1].step_count == 0;
}

static const char *parse_template(cg_templates *templates, char *rest) {
  if (!templates->columns) return "the screen line has to come first";
  if (last_lacks_steps(templates)) return "the template before this one has no step";

  cg_template template = {0};
  char *name = next_word(&rest);
  if (!next_number(&rest, 0, INT32_MAX, &template.column) ||
      !next_number(&rest, 0, INT32_MAX, &template.row) ||
      !next_alignment(&rest, &template.alignment) || *next_word(&rest))
    return "expected template NAME COLUMN ROW left|center|right";
  if (template.column >= templates->columns || template.row >= templates->rows)
    return "that place is off the screen";
  if (cg_find_template(templates, name)) return "there's a template with that name already";

  template.name = cg_allocated(strdup(name));
  templates->items = cg_allocated(realloc(templates->items, (templates->count + 1) * sizeof template));
  templates->items[templates->count++] = template;
  return NULL;
}

static const char *parse_step(cg_templates *templates, char *rest) {
  static const char expected[] = "expected step FRAMES \"ART\", with at least 1 frame";
  if (templates->count == 0) return "a step has to follow a template line";

  cg_step step = {0};
  if (!next_number(&rest, 1, INT32_MAX, &step.frames)) return expected;
  char *open = rest + strspn(rest, BLANKS), *close = strrchr(open, '"');
  if (*open != '"' || close == open) return expected;
  rest = close + 1;
  if (*next_word(&rest)) return expected;
  *close = '\0';
  if (has_control_character(open + 1)) return "the art has a control character";

  cg_template *template = &templates->items[templates->count - 1];
  step.art = cg_allocated(strdup(open + 1));
  template->steps = cg_allocated(realloc(template->steps, (template->step_count + 1) * sizeof step));
  template->steps[template->step_count++] = step;
  template->loop_frames += step.frames;
  return NULL;
}

static const char *parse_line(cg_templates *templates, char *line, size_t size) {
  if (strlen(line) != size) return "the line has a zero byte";
  if (size > 0 && line[size - 1] == '\n') line[--size] = '\0';
  if (size > 0 && line[size - 1] == '\r') line[--size] = '\0';
  if (strncmp(line, BYTE_ORDER_MARK, strlen(BYTE_ORDER_MARK)) == 0) line += strlen(BYTE_ORDER_MARK);

  char *keyword = next_word(&line);
  if (*keyword == '\0' || *keyword == '#') return NULL;
  if (strcmp(keyword, "screen") == 0) return parse_screen(templates, line);
  if (strcmp(keyword, "template") == 0) return parse_template(templates, line);
  if (strcmp(keyword, "step") == 0) return parse_step(templates, line);
  return "expected screen, template or step";
}

static const char *check_end(const cg_templates *templates, FILE *file) {
  if (!feof(file)) return "the file can't be read";
  if (templates->count == 0) return "the file ends with no template";
  if (last_lacks_steps(templates)) return "the last template has no step";
  return NULL;
}

cg_templates *cg_load_templates(FILE *file, cg_error *error) {
  cg_templates *templates = cg_allocated(calloc(1, sizeof *templates));
  char *line = NULL;
  size_t capacity = 0;
  *error = (cg_error){0};
  while (!error->message) {
    error->line++;
    ssize_t size = getline(&line, &capacity, file);
    if (size < 0) {
      error->message = check_end(templates, file);
      break;
    }
    error->message = parse_line(templates, line, (size_t)size);
  }
  free(line);

  if (!error->message) return templates;
  cg_free_templates(templates);
  return NULL;
}

void cg_free_templates(cg_templates *templates) {
  for (size_t i = 0; i < templates->count; i++) {
    cg_template *template = &templates->items[i];
    for (size_t j = 0; j < template->step_count; j++) free(template->steps[j].art);
    free(template->steps);
    free(template->name);
  }
  free(templates->items);
  free(templates);
}

size_t cg_template_count(const cg_templates *templates) { return templates->count; }

const char *cg_template_name(const cg_templates *templates, size_t index) {
  return templates->items[index].name;
}

const cg_template *cg_find_template(const cg_templates *templates, const char *name) {
  for (size_t i = 0; i < templates->count; i++)
    if (strcmp(templates->items[i].name, name) == 0) return &templates->items[i];
  return NULL;
}
