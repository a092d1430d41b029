// How much room the real C library gives a text that's wider than its field. cuts.tests has what's
// left of one that still doesn't fit.

import ./renderer { air, drawn, ready, small }

test "a field grows to fit its text, as far as the screen's edge" {
  (text, row) = each(("120:00", "[120:00]"), ("ééééééééééé", "[éééééééé…"))
  renderer = ready(small)
  air(renderer, "name", "right", text)
  expect drawn(renderer) == "{row}\n\n"
}

type Column = Int where 0 <= it <= 11
type Cells = Int where 0 <= it <= 3
type TextSize = Int where 0 <= it <= 14

// A layer whose art is `lead` cells, a field of `width` if that isn't 0, and `tail` more cells.
data Strip { column: Column, lead: Cells, width: Cells, tail: Cells, text_size: TextSize }

// From the bottom up. Each has a letter, which is small in its art and a capital in its text.
type Strips = List<Strip> where it.size <= 4

const letters = ["a", "b", "c", "d"]
const row_size = 16

fn Strip.own_end(self) -> Int { min(@column + @lead + @width + @tail, row_size) }
fn Strip.field_size(self) -> TextSize { min(@width, row_size - @column - @lead) }
fn Strip.owns(self, cell: Int) -> Bool { @column <= cell < @own_end() }

// Returns the cells that the renderer draws. Art that would fill the row is on another frame of
// each layer, on a layer that's off air and on another row, and none of that may be in the way.
fn drawn_row(strips: [Strip]) -> List<Char> {
  full = "step 1 \"{"#".repeat(row_size)}\""
  var file = "screen {row_size} 2\ntemplate off 0 0 left\n{full}\ntemplate under 0 1 left\n{full}\n"
  for at, strip in strips {
    letter = letters[at]
    art = letter.repeat(strip.lead) + "_".repeat(strip.width) + letter.repeat(strip.tail)
    file.add("template {letter} {strip.column} 0 left\n{full}\nstep 1 \"{art}\"\n")
  }

  renderer = ready(file)
  air(renderer, "under", "under", "")
  air(renderer, "off", "off", "")
  for at, strip in strips {
    air(renderer, letters[at], letters[at], letters[at].upper_ascii().repeat(strip.text_size))
    expect renderer.set_frame(letters[at], 1) is :ok
  }

  expect renderer.take_off("off") is :ok
  drawn(renderer).cut('\n').0.pad_end(row_size).char_list()
}

test "however long a text is, it changes nothing that shows of another layer" (strips: Strips) {
  fitting = strips.map(strip => Strip { ..strip, text_size: strip.field_size() })
  before = drawn_row(fitting)
  for at, strip in strips {
    var grown = copy fitting
    grown[at] = strip
    after = drawn_row(grown)
    for cell, shown in before {
      is_anothers = shown != ' ' and "{shown.lower_ascii()}" != letters[at]
      if is_anothers { expect after[cell] == shown }
    }
  }
}

// Works out the row from the rules in NOTES.md, with no renderer.
fn modeled_row(strips: [Strip]) -> List<Char> {
  var row = List<Char?>.filled(row_size, none)
  for at, strip in reverse strips {
    var end = strip.own_end()
    while end < row_size and not strips.any(other => other.owns(end)) { end += 1 }

    field = strip.column + strip.lead
    var text_end = min(field + strip.width, end)
    while text_end < end and row[text_end] is none { text_end += 1 }

    (letter, room) = (letters[at], text_end - field)
    text = if strip.width == 0 or room <= 0 {
      ""
    } else if strip.text_size <= room {
      letter.upper_ascii().repeat(strip.text_size).pad_end(strip.width)
    } else {
      letter.upper_ascii().repeat(room - 1) + "…"
    }

    for offset, shown in (
      letter.repeat(strip.lead) + text + letter.repeat(strip.tail)
    ).char_list() {
      cell = strip.column + offset
      if cell < end and row[cell] is none { row[cell] = shown }
    }
  }

  row.map(shown => shown else ' ')
}

test "texts of any length take just the room that a plain model gives them" (strips: Strips) {
  expect drawn_row(strips) == modeled_row(strips)
}
