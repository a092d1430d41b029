// These tests call the real C library.

import unicode
import ./readings { Reading }

const basketball: Str = embed "../examples/basketball.cg"

test "the example's templates load" {
  expect Renderer.open(basketball).template_names()
    == ["home", "away", "game_clock", "shot_clock", "sponsor", "alert"]
}

test "lines may end in CR LF, and the last needn't end" {
  expect Renderer.open("screen 9 1\r\ntemplate a 0 0 left\r\n\tstep 1 \"\"").template_names()
    == ["a"]
}

test "a file may begin with the byte-order mark that some editors add" {
  expect Renderer.open("\u{feff}{basketball}").template_names().size == 6
}

fn load_error(file: Str) -> Text {
  _ = Renderer.open(file) catch e { return "{e.line}: {e.message}" }
  "none"
}

test "a wrong screen or template line is reported with its number" {
  for (file, error) in [
    ("", "1: the file ends with no template"),
    ("\nlayer", "2: expected screen, template or step"),
    ("screen 9\0 1", "1: the line has a zero byte"),
    ("screen 0 1", "1: expected screen COLUMNS ROWS, each from 1 to 1000"),
    ("screen 9 99999999999999999999", "1: expected screen COLUMNS ROWS, each from 1 to 1000"),
    ("screen 9 1\nscreen 9 1", "2: there's a screen line already"),
    ("template a 0 0 left", "1: the screen line has to come first"),
    ("screen 9 1\ntemplate a 0 -1 left", "2: expected template NAME COLUMN ROW left|center|right"),
    ("screen 9 1\ntemplate a 0 0 top", "2: expected template NAME COLUMN ROW left|center|right"),
    ("screen 9 1\ntemplate a 9 0 left", "2: that place is off the screen"),
    ("screen 9 1\ntemplate a 0 1 left", "2: that place is off the screen"),
    ("screen 9 1\nstep 1 \"x\"", "2: a step has to follow a template line"),
  ] {
    expect load_error(file) == error
  }
}

test "a template's steps are checked" {
  bad_step = `3: expected step FRAMES "ART", with at least 1 frame`
  for (rest, error) in [
    ("", "3: the last template has no step"),
    ("template b 0 0 left", "3: the template before this one has no step"),
    ("step 1 \"x\"\ntemplate a 0 0 left", "4: there's a template with that name already"),
    ("step 1 \"a\tb\"", "3: the art has a control character"),
    (`step 0 "x"`, bad_step),
    (`step 1`, bad_step),
    (`step 1 "`, bad_step),
    (`step 1 x"x"`, bad_step),
    (`step 1 "x" y`, bad_step),
  ] {
    expect load_error("screen 9 1\ntemplate a 0 0 left\n{rest}") == error
  }
}

const small = """
  screen 10 2
  template left 0 0 left
    step 1 "[_____]"
  template center 0 0 center
    step 1 "[_____]"
  template right 0 0 right
    step 1 "[_____]"
  template badge 2 0 left
    step 1 "< >"
  template spinner 7 1 left
    step 2 "/_"
    step 3 "-_"
  """

// Returns a renderer that has loaded these templates, and has an empty screen.
fn ready(templates: Str) -> Renderer {
  renderer = Renderer.open(templates)
  expect renderer.reset() is :ok
  renderer
}

fn Renderer.air(self, layer: Str, template: Str, text: Str) {
  expect @build(layer, template) is :ok and @set_text(layer, text) is :ok and @take_on(layer) is :ok
}

fn Renderer.picture(self) -> Text {
  :ok(picture) = @draw() else panic("it draws")
  picture
}

test "text is aligned in its field, a character to a cell" {
  (template, row) = each(("left", "[Mál  ]"), ("center", "[ Mál ]"), ("right", "[  Mál]"))
  renderer = ready(small)
  renderer.air("name", template, "Mál")
  expect renderer.picture() == "{row}\n\n"
}

test "a field grows to fit its text, as far as the screen's edge" {
  (text, row) = each(("120:00", "[120:00]"), ("ééééééééééé", "[éééééééé…"))
  renderer = ready(small)
  renderer.air("name", "right", text)
  expect renderer.picture() == "{row}\n\n"
}

test "a clock that outgrows the screen doesn't show part of its value" {
  renderer = ready(small)
  renderer.air("clock", "spinner", "99")
  expect renderer.picture() == "\n       /99\n"
  expect renderer.set_text("clock", "100") is :ok and renderer.picture() == "\n       /…\n"
}

test "a score that grows under its neighbor doesn't show part of its value" {
  renderer = ready(basketball)
  renderer.air("home", "home", "MAVERICKS  99")
  renderer.air("away", "away", "OTTERS 98")
  expect renderer.picture() == "▌MAVERICKS  99│   OTTERS 98\n\n"
  expect renderer.set_text("home", "MAVERICKS  102") is :ok
  expect renderer.picture() == "▌MAVERICKS  … │   OTTERS 98\n\n"
}

// Draws one layer on a screen that's one row high, with `|x|` at any `neighbor`. Under its own
// cells are `#`s, which it should hide.
fn row_of(
  columns: Int,
  art: Str,
  text: Str,
  neighbor: Int? = none,
  is_on_top: Bool = false,
) -> Text {
  renderer = ready("""
    screen {columns} 1
    template under 0 0 left
      step 1 "{"#".repeat(art.char_count())}"
    template row 0 0 left
      step 1 "{art}"
    template neighbor {neighbor else 0} 0 left
      step 1 "|x|"
    """)
  renderer.air("under", "under", "")
  renderer.air("row", "row", text)
  if neighbor is not none { renderer.air("neighbor", "neighbor", "") }
  if is_on_top { expect renderer.take_on("row") is :ok }
  renderer.picture().trim_suffix("\n")
}

test "a number in art is marked if it's cut, and other art isn't" {
  for (text, row) in [
    ("Mario's Pizzeria", "Mario's Pizzeria Tickets …"),
    ("Mario's Pizzas!", "Mario's Pizzas! Tickets 555-0100"),
    ("Mario's Pizzeria and Grill", "Mario's Pizzeria and Grill Ticke"),
    ("Mario's Pizzeria & Grill", "Mario's Pizzeria & Grill Tickets"),
  ] {
    expect row_of(32, "__________ Tickets 555-0100", text) == row
  }
}

test "a number in art is whole or gone at another layer, and if it wasn't pushed" {
  expect row_of(14, "Lap __/200", "100", neighbor: 10) == "Lap 100/… |x|"
  expect row_of(14, "Lap __/200", "99", neighbor: 10) == "Lap 99/200|x|"
  expect row_of(14, "_ Call 555-0100", "A") == "A Call …"
  expect row_of(14, "Hotline 555-0100 __", "B") == "Hotline …"
}

fn expect_cuts(cases: [(Str, Str)]) {
  for (text, row) in cases { expect row_of(13, "_____________", text) == row }
}

test "a number isn't cut at a character that stands between its digits" {
  expect_cuts([
    ("Crowd of 12,500", "Crowd of …"),
    ("Prize $1,250,000", "Prize $…"),
    ("Call on 555-0100", "Call on …"),
    ("Crowd of 12\u{202f}500", "Crowd of …"),
    ("Final 102–99 OT", "Final 102–99…"),
    ("Finals: 102–99", "Finals: …"),
  ])
}

test "a number in other digits isn't cut" {
  expect_cuts([
    ("Crowd of １２５００", "Crowd of …"),
    ("Crowd of ١٢٥٠٠", "Crowd of …"),
    ("Crowd of ١٢٬٥٠٠", "Crowd of …"),
    ("Crowd of १२५००", "Crowd of …"),
    ("Crowd of １２５０", "Crowd of １２５０"),
  ])
}

test "a cut takes nothing more than the number that it falls inside" {
  expect_cuts([
    ("WARRIORS 102 BONUS", "WARRIORS 102…"),
    ("WARRIORS 1020 X", "WARRIORS …"),
    ("Crowd of 12 500", "Crowd of 12 …"),
    ("Attendance 9, a record", "Attendance 9…"),
    ("TIMBERWOLVES 102", "TIMBERWOLVES…"),
  ])
}

fn all_digits() -> List<Char> {
  ranges = unicode.category_ranges("Nd") else panic("it's a category")
  ranges.chunks(2)
    .list()
    .flat_map(range => List.filled_by(range[1] + 1 - range[0], at => char_at(range[0] + at)))
}

fn char_at(code: Int) -> Char { Char.of(u32(code)) else panic("it's a code point") }

test "each of Unicode's decimal digits makes a number, and what's next to them doesn't" {
  renderer = ready("screen 3 1\ntemplate row 0 0 left\nstep 1 \"___\"")
  renderer.air("row", "row", "")
  near_digits = all_digits().flat_map(digit => [-1, 0, 1].map(by => char_at(Int(digit) + by)))
  for character in Set.of(near_digits + "²½Ⅷ〇五".char_list()) {
    text = "{character}".repeat(4)
    row = if unicode.is_digit(character) { "…" } else { "{character}{character}…" }
    expect renderer.set_text("row", text) is :ok and renderer.picture() == "{row}\n"
  }
}

type Place = lead | text | tail
type Joiner = Char where it is not ' ' | '_' and not it.is_unsafe_to_print()
type Groups = List<u16> where 1 <= it.size <= 3

test "running out of room never leaves part of a number, whatever it's made of" (
  groups: Groups,
  joiner: Joiner,
) {
  digits = all_digits()
  number =
    groups.map(group => "{digits[group % digits.size]}".repeat(1 + group % 3)).join("{joiner}")
  (art, text) = match each(Place.all) {
    :lead => ("a{number}b_", "Tip-off")
    :text => ("a_b", "to {number}!")
    :tail => ("_a{number}b", "Tip-off")
  }

  for columns in 1..=art.char_count() + text.char_count() {
    row = row_of(columns, art, text)
    expect row.contains(number) or not row.chars.any(unicode.is_digit)
    if columns == art.char_count() + text.char_count() { expect row.contains(number) }
  }
}

table Glyph | character: Char {
  ascii     | '7'
  arabic    | '٥'
  bold      | '𝟗'
  space     | ' '
  comma     | ','
  no_break  | '\u{202f}'
}

type Glyphs = List<Glyph> where it.size <= 7

fn spelled(glyphs: [Glyph]) -> Text { glyphs.map(glyph => "{glyph.character}").join("") }

fn is_in_number(glyphs: [Glyph], at: Int) -> Bool {
  is_digit = glyphs.map(glyph => unicode.is_digit(glyph.character))
  is_between = is_digit.get(at - 1) == true and is_digit.get(at + 1) == true
  is_digit.get(at) == true or (is_between and glyphs[at] is not :space)
}

// Moves a cut back to the start of any number that it falls inside.
fn moved_cut(glyphs: [Glyph], cut: Int) -> Int {
  var at = cut
  while is_in_number(glyphs, at - 1) and is_in_number(glyphs, at) { at -= 1 }
  at
}

fn modeled_art(art: [Glyph], room: Int) -> Text {
  if art.size <= room { return spelled(art) }
  cut = moved_cut(art, room)
  (spelled(art[..cut]) + if cut < room { "…" } else { "" }).pad_end(room)
}

fn modeled_text(text: [Glyph], width: Int, room: Int) -> Text {
  if room == 0 { return "" }
  shown = if text.size <= room {
    spelled(text)
  } else {
    spelled(text[..moved_cut(text, room - 1)]) + "…"
  }

  shown.pad_end(min(width, room))
}

test "a text and its art are cut just where a plain model cuts them" (
  lead: Glyphs,
  width: Width,
  text: Glyphs,
  tail: Glyphs,
  is_on_top: Bool,
) {
  art = spelled(lead) + "_".repeat(width) + spelled(tail)
  for end in 1..=lead.size + max(width, text.size) + tail.size {
    var row = modeled_art(lead, end)
    row += modeled_text(text, width, end - row.char_count())
    row += modeled_art(tail, end - row.char_count())
    expect row_of(end, art, spelled(text)) == row.trim_end()
    if end >= art.char_count() {
      expect row_of(end + 3, art, spelled(text), neighbor: end, is_on_top)
        == "{row.pad_end(end)}|x|"
    }
  }
}

type Alignment = left | center | right
type Column = Int where 0 <= it <= 11
type Width = Int where 1 <= it <= 8

// The neighbor is on top, `gap` cells after the field, if that's on the screen.
data Layout { column: Column, width: Width, alignment: Alignment, gap: Column }

test "wherever it is, a number shows whole if there's room, and otherwise not at all" (
  layout: Layout,
  ticks: u16,
  has_minutes: Bool,
  has_tenths: Bool,
) {
  Layout { column, width, alignment, gap } = layout
  end = min(column + width + gap, 12)
  renderer = ready("""
    screen 12 1
    template number {column} 0 {alignment.name}
      step 1 "{"_".repeat(width)}"
    template neighbor {end % 12} 0 left
      step 1 " |"
    """)
  text = each("", "Cádiz ") + Reading { ticks, has_minutes, has_tenths }.text()
  renderer.air("number", "number", text)
  if end < 12 { renderer.air("neighbor", "neighbor", "") }

  picture = renderer.picture()
  if text.char_count() <= end - column {
    expect picture.contains(text) and not picture.contains("…")
  } else {
    expect picture.contains("…") and not picture.bytes.any(byte => byte.is_digit())
  }
}

type Cells = Int where 0 <= it <= 3
type TextSize = Int where 0 <= it <= 14

// A layer whose art is `lead` cells, a field of `width` if that isn't 0, and `tail` more cells.
data Strip { column: Column, lead: Cells, width: Cells, tail: Cells, text_size: TextSize }

// From the bottom up. Each has a letter, which is small in its art and a capital in its text.
type Strips = List<Strip> where it.size <= 4

const letters = ["a", "b", "c", "d"]
const row_size = 16

fn Strip.own_end(self) -> Int { min(@column + @lead + @width + @tail, row_size) }
fn Strip.field_size(self) -> TextSize { min(@width, row_size - @column - @lead) }
fn Strip.owns(self, cell: Int) -> Bool { @column <= cell < @own_end() }

// Returns the cells that the renderer draws. Art that would fill the row is on another frame of
// each layer, on a layer that's off air and on another row, and none of that may be in the way.
fn drawn_row(strips: [Strip]) -> List<Char> {
  full = "step 1 \"{"#".repeat(row_size)}\""
  var file = "screen {row_size} 2\ntemplate off 0 0 left\n{full}\ntemplate under 0 1 left\n{full}\n"
  for at, strip in strips {
    letter = letters[at]
    art = letter.repeat(strip.lead) + "_".repeat(strip.width) + letter.repeat(strip.tail)
    file.add("template {letter} {strip.column} 0 left\n{full}\nstep 1 \"{art}\"\n")
  }

  renderer = ready(file)
  renderer.air("under", "under", "")
  renderer.air("off", "off", "")
  for at, strip in strips {
    renderer.air(letters[at], letters[at], letters[at].upper_ascii().repeat(strip.text_size))
    expect renderer.set_frame(letters[at], 1) is :ok
  }

  expect renderer.take_off("off") is :ok
  renderer.picture().cut('\n').0.pad_end(row_size).char_list()
}

test "however long a text is, it changes nothing that shows of another layer" (strips: Strips) {
  fitting = strips.map(strip => Strip { ..strip, text_size: strip.field_size() })
  before = drawn_row(fitting)
  for at, strip in strips {
    var grown = copy fitting
    grown[at] = strip
    after = drawn_row(grown)
    for cell, shown in before {
      is_anothers = shown != ' ' and "{shown.lower_ascii()}" != letters[at]
      if is_anothers { expect after[cell] == shown }
    }
  }
}

// Works out the row from the rules in NOTES.md, with no renderer.
fn modeled_row(strips: [Strip]) -> List<Char> {
  var row = List<Char?>.filled(row_size, none)
  for at, strip in reverse strips {
    var end = strip.own_end()
    while end < row_size and not strips.any(other => other.owns(end)) { end += 1 }

    field = strip.column + strip.lead
    var text_end = min(field + strip.width, end)
    while text_end < end and row[text_end] is none { text_end += 1 }

    (letter, room) = (letters[at], text_end - field)
    text = if strip.width == 0 or room <= 0 {
      ""
    } else if strip.text_size <= room {
      letter.upper_ascii().repeat(strip.text_size).pad_end(strip.width)
    } else {
      letter.upper_ascii().repeat(room - 1) + "…"
    }

    for offset, shown in (
      letter.repeat(strip.lead) + text + letter.repeat(strip.tail)
    ).char_list() {
      cell = strip.column + offset
      if cell < end and row[cell] is none { row[cell] = shown }
    }
  }

  row.map(shown => shown else ' ')
}

test "texts of any length take just the room that a plain model gives them" (strips: Strips) {
  expect drawn_row(strips) == modeled_row(strips)
}

test "the layer that went on air last is on top" {
  renderer = ready(small)
  renderer.air("name", "left", "abcde")
  renderer.air("badge", "badge", "no field")
  expect renderer.picture() == "[a< >e]\n\n"
  expect renderer.take_on("name") is :ok and renderer.picture() == "[abcde]\n\n"
  expect renderer.take_off("name") is :ok and renderer.picture() == "  < >\n\n"
}

test "a layer that's built again is off air, with no text" {
  renderer = ready(small)
  renderer.air("name", "left", "abc")
  expect renderer.build("name", "right") is :ok and renderer.picture() == "\n\n"
  expect renderer.take_on("name") is :ok and renderer.picture() == "[     ]\n\n"
}

test "a layer's frame chooses the step of its looping animation" {
  renderer = ready(small)
  renderer.air("sponsor", "spinner", "x")
  for (frame, art) in [(0, "/"), (1, "/"), (2, "-"), (4, "-"), (5, "/"), (1 << 47, "-")] {
    expect renderer.set_frame("sponsor", frame) is :ok
    expect renderer.picture() == "\n       {art}x\n"
  }
}

test "names that the renderer doesn't know are refused" {
  renderer = ready(small)
  expect renderer.build("a", "nothing") is :failed(:no_such_template)
  expect renderer.set_text("a", "") is :failed(:no_such_layer)
  expect renderer.set_frame("a", 0) is :failed(:no_such_layer)
  expect renderer.take_on("a") is :failed(:no_such_layer)
  expect renderer.take_off("a") is :failed(:no_such_layer)
}

test "a new renderer refuses everything until it's reset" {
  renderer = Renderer.open(small)
  expect renderer.build("a", "left") is :failed(:needs_reset)
  expect renderer.set_text("a", "") is :failed(:needs_reset)
  expect renderer.set_frame("a", 0) is :failed(:needs_reset)
  expect renderer.take_on("a") is :failed(:needs_reset)
  expect renderer.take_off("a") is :failed(:needs_reset)
  expect renderer.draw() is :failed(:needs_reset)
}

test "a reset drops every layer" {
  renderer = ready(small)
  renderer.air("name", "left", "abc")
  expect renderer.reset() is :ok and renderer.picture() == "\n\n"
}

// Playout's claims take it that each call does this to its own layer, and nothing to the others.
// The templates are staggered, so that a picture shows which layers cover which.
const staggered = """
  screen 8 1
  template far 0 0 left
    step 1 "f_..."
    step 2 "F_..."
  template near 3 0 left
    step 1 "n_---"
    step 2 "N_---"
  """

table Design | column: Size | letter: Str | rest: Str {
  far        | 0            | "f"         | "..."
  near       | 3            | "n"         | "---"
}

type Name = a | b | c
type Digit = Int where 0 <= it <= 9
type Call = build(Design) | set_text(Digit) | set_frame(u32) | take_on | take_off
data ModelLayer { design: Design, text: Text = " ", frame: u32 = 0 }

fn painted(layers: Map<Name, ModelLayer>, stack: [Name]) -> Text {
  var row = " ".repeat(8)
  for name in stack {
    ModelLayer { design, text, frame } = layers[name]
    letter = if frame % 3 == 0 { copy design.letter } else { design.letter.upper_ascii() }
    row = "{row[..design.column]}{letter}{text}{design.rest}{row[design.column + 5..]}"
  }

  "{row.trim_end()}\n"
}

test "any run of calls leaves the picture that a plain model has" (calls: List<(Name, Call)>) {
  renderer = ready(staggered)
  var layers = Map<Name, ModelLayer>(), stack = List<Name>()

  // Layer c isn't built yet, so that some calls are refused.
  opening: List<(Name, Call)> = [
    (:a, :build(:far)),
    (:b, :build(:near)),
    (:a, :take_on),
    (:b, :take_on),
  ]
  for (name, call) in opening + calls {
    is_accepted = match call {
      :build(design) => renderer.build(name.name, design.name) is :ok
      :set_text(digit) => renderer.set_text(name.name, "{digit}") is :ok
      :set_frame(frame) => renderer.set_frame(name.name, frame) is :ok
      :take_on => renderer.take_on(name.name) is :ok
      :take_off => renderer.take_off(name.name) is :ok
    }

    expect is_accepted == (call is :build(_) or layers.has(name))
    if is_accepted {
      if call is :build(_) | :take_on | :take_off { stack.retain(other => other != name) }
      match call {
        :build(design) => layers[name] = ModelLayer { design }
        :set_text(digit) => layers[name].text = "{digit}"
        :set_frame(frame) => layers[name].frame = frame
        :take_on => stack.push(name)
        :take_off => {}
      }
    }

    expect renderer.picture() == painted(layers, stack)
  }
}
