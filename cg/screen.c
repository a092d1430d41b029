/* Keeps the layers, and draws those that are on air. */
#define _POSIX_C_SOURCE 200809L
#include <stdbool.h>
#include <string.h>
#include "internal.h"
#include "utf8.h"

typedef struct {
  char *name, *text;
  const cg_template *template;
  uint64_t frame;
  bool is_on_air;
} cg_layer;

struct cg_screen {
  const cg_templates *templates;
  cg_layer *layers; /* In stacking order, so the last is on top. */
  size_t layer_count;
};

cg_screen *cg_new_screen(const cg_templates *templates) {
  cg_screen *screen = cg_allocated(calloc(1, sizeof *screen));
  screen->templates = templates;
  return screen;
}

void cg_free_screen(cg_screen *screen) {
  for (size_t i = 0; i < screen->layer_count; i++) {
    free(screen->layers[i].name);
    free(screen->layers[i].text);
  }
  free(screen->layers);
  free(screen);
}

static cg_layer *find_layer(cg_screen *screen, const char *name) {
  for (size_t i = 0; i < screen->layer_count; i++)
    if (strcmp(screen->layers[i].name, name) == 0) return &screen->layers[i];
  return NULL;
}

cg_status cg_build(cg_screen *screen, const char *name, const char *template_name) {
  const cg_template *template = cg_find_template(screen->templates, template_name);
  if (!template) return CG_NO_SUCH_TEMPLATE;

  cg_layer *layer = find_layer(screen, name);
  if (layer) {
    free(layer->name);
    free(layer->text);
  } else {
    screen->layers = cg_allocated(realloc(screen->layers, (screen->layer_count + 1) * sizeof *layer));
    layer = &screen->layers[screen->layer_count++];
  }
  *layer = (cg_layer){.name = cg_allocated(strdup(name)), .text = cg_allocated(strdup("")), .template = template};
  return CG_OK;
}

cg_status cg_set_text(cg_screen *screen, const char *name, const char *text) {
  cg_layer *layer = find_layer(screen, name);
  if (!layer) return CG_NO_SUCH_LAYER;
  free(layer->text);
  layer->text = cg_allocated(strdup(text));
  return CG_OK;
}

cg_status cg_set_frame(cg_screen *screen, const char *name, uint64_t frame) {
  cg_layer *layer = find_layer(screen, name);
  if (!layer) return CG_NO_SUCH_LAYER;
  layer->frame = frame;
  return CG_OK;
}

cg_status cg_take_on(cg_screen *screen, const char *name) {
  cg_layer *layer = find_layer(screen, name);
  if (!layer) return CG_NO_SUCH_LAYER;
  cg_layer taken = *layer, *top = &screen->layers[screen->layer_count - 1];
  memmove(layer, layer + 1, (size_t)(top - layer) * sizeof *layer);
  *top = taken;
  top->is_on_air = true;
  return CG_OK;
}

cg_status cg_take_off(cg_screen *screen, const char *name) {
  cg_layer *layer = find_layer(screen, name);
  if (!layer) return CG_NO_SUCH_LAYER;
  layer->is_on_air = false;
  return CG_OK;
}

/* A cell points at its character, and is NULL until a layer takes it. Layers are drawn from the top
 * down. A pen goes along a row from left to right, fills the cells that are free, and drops what's
 * past its end, which is the screen's edge or another layer's own cell. */
typedef const char *cg_cell;
typedef struct {
  cg_cell *next, *end;
} cg_pen;

static const char CUT_MARK[] = "…";

static size_t cells_left(const cg_pen *pen) { return (size_t)(pen->end - pen->next); }

static void put_text(cg_pen *pen, const char *text, size_t size) {
  for (size_t at = 0; at < size && pen->next < pen->end; at += utf8_character_size(text + at)) {
    if (!*pen->next) *pen->next = text + at;
    pen->next++;
  }
}

static void put_blanks(cg_pen *pen, size_t count) {
  for (; count > 0; count--) put_text(pen, " ", 1);
}

static const char *art_at(const cg_template *template, uint64_t frame) {
  int64_t rest = (int64_t)(frame % (uint64_t)template->loop_frames);
  const cg_step *step = template->steps;
  while (rest >= step->frames) rest -= step++->frames;
  return step->art;
}

/* Art with no room is dropped with no mark, unless that would split a number. Then a mark and blanks
 * take the cells of the number's first part. */
static void put_art(cg_pen *pen, const char *art, size_t size) {
  size_t fitting = utf8_size_of_first(art, size, cells_left(pen));
  size_t kept = cg_cut_outside_number(art, size, fitting);
  put_text(pen, art, kept);
  if (kept < fitting) {
    put_text(pen, CUT_MARK, strlen(CUT_MARK));
    put_blanks(pen, cells_left(pen));
  }
}

/* The field grows to fit its text, as far as the pen's end or a layer above. Text that still doesn't
 * fit is marked as cut, never inside a number, since part of a score or a clock would be wrong. */
static void put_field(cg_pen *pen, size_t width, cg_alignment alignment, const char *text) {
  size_t to_end = cells_left(pen);
  if (to_end == 0) return;
  if (width > to_end) width = to_end;
  size_t room = width;
  while (room < to_end && !pen->next[room]) room++;

  size_t size = strlen(text);
  bool is_cut = utf8_character_count(text, size) > room;
  if (is_cut) size = cg_cut_outside_number(text, size, utf8_size_of_first(text, size, room - 1));

  size_t needed = utf8_character_count(text, size) + is_cut;
  size_t spare = width > needed ? width - needed : 0;
  size_t before = alignment == CG_LEFT ? 0 : alignment == CG_CENTER ? spare / 2 : spare;
  put_blanks(pen, before);
  put_text(pen, text, size);
  if (is_cut) put_text(pen, CUT_MARK, strlen(CUT_MARK));
  put_blanks(pen, spare - before);
}

static void put_layer(cg_pen *pen, const cg_layer *layer, const char *art) {
  const char *field = art + strcspn(art, "_");
  put_art(pen, art, (size_t)(field - art));
  if (!*field) return;

  size_t width = strspn(field, "_");
  put_field(pen, width, layer->template->alignment, layer->text);
  put_art(pen, field + width, strlen(field + width));
}

static void write_row(const cg_cell *cells, size_t count, FILE *output) {
  while (count > 0 && (!cells[count - 1] || *cells[count - 1] == ' ')) count--;
  for (size_t i = 0; i < count; i++) {
    if (cells[i]) fwrite(cells[i], 1, utf8_character_size(cells[i]), output);
    else putc(' ', output);
  }
  putc('\n', output);
}

/* Where a layer is on this frame. Cells are numbered row by row. Its own cells, from `start` up to
 * `own_end`, are those that its art takes if its text fits. */
typedef struct {
  const cg_layer *layer;
  const char *art;
  size_t start, own_end, row_end;
} cg_placement;

/* Fills in a placement for each layer that's on air, from the top down, and returns their count. */
static size_t place_layers(const cg_screen *screen, cg_placement *placements) {
  size_t columns = (size_t)screen->templates->columns, count = 0;
  for (size_t i = screen->layer_count; i > 0; i--) {
    const cg_layer *layer = &screen->layers[i - 1];
    if (!layer->is_on_air) continue;
    const char *art = art_at(layer->template, layer->frame);
    size_t row_start = (size_t)layer->template->row * columns, row_end = row_start + columns;
    size_t start = row_start + (size_t)layer->template->column;
    size_t art_end = start + utf8_character_count(art, strlen(art));
    placements[count++] = (cg_placement){layer, art, start, art_end < row_end ? art_end : row_end, row_end};
  }
  return count;
}

/* Returns a flag for each cell, which says whether it's the own cell of one of these layers. */
static bool *find_owned_cells(const cg_placement *placements, size_t count, size_t cell_count) {
  bool *is_owned = cg_allocated(calloc(cell_count, sizeof *is_owned));
  for (const cg_placement *placed = placements; placed < placements + count; placed++)
    for (size_t cell = placed->start; cell < placed->own_end; cell++) is_owned[cell] = true;
  return is_owned;
}

void cg_draw(const cg_screen *screen, FILE *output) {
  size_t columns = (size_t)screen->templates->columns, rows = (size_t)screen->templates->rows;
  /* This has one to spare, since malloc(0) may return NULL. */
  cg_placement *placements = cg_allocated(malloc((screen->layer_count + 1) * sizeof *placements));
  size_t count = place_layers(screen, placements);
  cg_cell *cells = cg_allocated(calloc(columns * rows, sizeof *cells));
  bool *is_owned = find_owned_cells(placements, count, columns * rows);

  for (const cg_placement *placed = placements; placed < placements + count; placed++) {
    size_t end = placed->own_end;
    while (end < placed->row_end && !is_owned[end]) end++;
    put_layer(&(cg_pen){.next = cells + placed->start, .end = cells + end}, placed->layer, placed->art);
  }
  for (size_t row = 0; row < rows; row++) write_row(cells + row * columns, columns, output);
  free(is_owned);
  free(cells);
  free(placements);
}
