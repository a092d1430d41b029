// How the real C library cuts a text or art that has no room. It never leaves part of a number.

import unicode
import ./readings { Reading }
import ./renderer { air, basketball, drawn, ready, small }

// Draws one layer on a screen that's one row high, with `|x|` at any `neighbor`. Under its own
// cells are `#`s, which it should hide.
fn row_of(
  columns: Int,
  art: Str,
  text: Str,
  neighbor: Int? = none,
  is_on_top: Bool = false,
) -> Text {
  renderer = ready("""
    screen {columns} 1
    template under 0 0 left
      step 1 "{"#".repeat(art.char_count())}"
    template row 0 0 left
      step 1 "{art}"
    template neighbor {neighbor else 0} 0 left
      step 1 "|x|"
    """)
  air(renderer, "under", "under", "")
  air(renderer, "row", "row", text)
  if neighbor is not none { air(renderer, "neighbor", "neighbor", "") }
  if is_on_top { expect renderer.take_on("row") is :ok }
  drawn(renderer).trim_suffix("\n")
}

fn expect_cuts(cases: [(Str, Str)]) {
  for (text, row) in cases { expect row_of(13, "_____________", text) == row }
}

fn all_digits() -> List<Char> {
  ranges = unicode.category_ranges("Nd") else panic("it's a category")
  ranges.chunks(2)
    .list()
    .flat_map(range => List.filled_by(range[1] + 1 - range[0], at => char_at(range[0] + at)))
}

fn char_at(code: Int) -> Char { Char.of(u32(code)) else panic("it's a code point") }

// What counts as one number.

test "a number isn't cut at a character that stands between its digits" {
  expect_cuts([
    ("Crowd of 12,500", "Crowd of …"),
    ("Prize $1,250,000", "Prize $…"),
    ("Call on 555-0100", "Call on …"),
    ("Crowd of 12\u{202f}500", "Crowd of …"),
    ("Final 102–99 OT", "Final 102–99…"),
    ("Finals: 102–99", "Finals: …"),
  ])
}

test "a number in other digits isn't cut" {
  expect_cuts([
    ("Crowd of １２５００", "Crowd of …"),
    ("Crowd of ١٢٥٠٠", "Crowd of …"),
    ("Crowd of ١٢٬٥٠٠", "Crowd of …"),
    ("Crowd of १२५००", "Crowd of …"),
    ("Crowd of １２５０", "Crowd of １２５０"),
  ])
}

test "each of Unicode's decimal digits makes a number, and what's next to them doesn't" {
  renderer = ready("screen 3 1\ntemplate row 0 0 left\nstep 1 \"___\"")
  air(renderer, "row", "row", "")
  near_digits = all_digits().flat_map(digit => [-1, 0, 1].map(by => char_at(Int(digit) + by)))
  for character in Set.of(near_digits + "²½Ⅷ〇五".char_list()) {
    text = "{character}".repeat(4)
    row = if unicode.is_digit(character) { "…" } else { "{character}{character}…" }
    expect renderer.set_text("row", text) is :ok and drawn(renderer) == "{row}\n"
  }
}

test "a cut takes nothing more than the number that it falls inside" {
  expect_cuts([
    ("WARRIORS 102 BONUS", "WARRIORS 102…"),
    ("WARRIORS 1020 X", "WARRIORS …"),
    ("Crowd of 12 500", "Crowd of 12 …"),
    ("Attendance 9, a record", "Attendance 9…"),
    ("TIMBERWOLVES 102", "TIMBERWOLVES…"),
  ])
}

// Cuts in a text.

test "a clock that outgrows the screen doesn't show part of its value" {
  renderer = ready(small)
  air(renderer, "clock", "spinner", "99")
  expect drawn(renderer) == "\n       /99\n"
  expect renderer.set_text("clock", "100") is :ok and drawn(renderer) == "\n       /…\n"
}

test "a score that grows under its neighbor doesn't show part of its value" {
  renderer = ready(basketball)
  air(renderer, "home", "home", "MAVERICKS  99")
  air(renderer, "away", "away", "OTTERS 98")
  expect drawn(renderer) == "▌MAVERICKS  99│   OTTERS 98\n\n"
  expect renderer.set_text("home", "MAVERICKS  102") is :ok
  expect drawn(renderer) == "▌MAVERICKS  … │   OTTERS 98\n\n"
}

type Alignment = left | center | right
type Column = Int where 0 <= it <= 11
type Width = Int where 1 <= it <= 8

// The neighbor is on top, `gap` cells after the field, if that's on the screen.
data Layout { column: Column, width: Width, alignment: Alignment, gap: Column }

test "wherever it is, a number shows whole if there's room, and otherwise not at all" (
  layout: Layout,
  ticks: u16,
  has_minutes: Bool,
  has_tenths: Bool,
) {
  Layout { column, width, alignment, gap } = layout
  end = min(column + width + gap, 12)
  renderer = ready("""
    screen 12 1
    template number {column} 0 {alignment.name}
      step 1 "{"_".repeat(width)}"
    template neighbor {end % 12} 0 left
      step 1 " |"
    """)
  text = each("", "Cádiz ") + Reading { ticks, has_minutes, has_tenths }.text()
  air(renderer, "number", "number", text)
  if end < 12 { air(renderer, "neighbor", "neighbor", "") }

  picture = drawn(renderer)
  if text.char_count() <= end - column {
    expect picture.contains(text) and not picture.contains("…")
  } else {
    expect picture.contains("…") and not picture.bytes.any(byte => byte.is_digit())
  }
}

// Cuts in art.

test "a number in art is marked if it's cut, and other art isn't" {
  for (text, row) in [
    ("Mario's Pizzeria", "Mario's Pizzeria Tickets …"),
    ("Mario's Pizzas!", "Mario's Pizzas! Tickets 555-0100"),
    ("Mario's Pizzeria and Grill", "Mario's Pizzeria and Grill Ticke"),
    ("Mario's Pizzeria & Grill", "Mario's Pizzeria & Grill Tickets"),
  ] {
    expect row_of(32, "__________ Tickets 555-0100", text) == row
  }
}

test "a number in art is whole or gone at another layer, and if it wasn't pushed" {
  expect row_of(14, "Lap __/200", "100", neighbor: 10) == "Lap 100/… |x|"
  expect row_of(14, "Lap __/200", "99", neighbor: 10) == "Lap 99/200|x|"
  expect row_of(14, "_ Call 555-0100", "A") == "A Call …"
  expect row_of(14, "Hotline 555-0100 __", "B") == "Hotline …"
}

// Cuts in both, at every width.

type Place = lead | text | tail
type Joiner = Char where it is not ' ' | '_' and not it.is_unsafe_to_print()
type Groups = List<u16> where 1 <= it.size <= 3

test "running out of room never leaves part of a number, whatever it's made of" (
  groups: Groups,
  joiner: Joiner,
) {
  digits = all_digits()
  number =
    groups.map(group => "{digits[group % digits.size]}".repeat(1 + group % 3)).join("{joiner}")
  (art, text) = match each(Place.all) {
    :lead => ("a{number}b_", "Tip-off")
    :text => ("a_b", "to {number}!")
    :tail => ("_a{number}b", "Tip-off")
  }

  for columns in 1..=art.char_count() + text.char_count() {
    row = row_of(columns, art, text)
    expect row.contains(number) or not row.chars.any(unicode.is_digit)
    if columns == art.char_count() + text.char_count() { expect row.contains(number) }
  }
}

table Glyph | character: Char {
  ascii     | '7'
  arabic    | '٥'
  bold      | '𝟗'
  space     | ' '
  comma     | ','
  no_break  | '\u{202f}'
}

type Glyphs = List<Glyph> where it.size <= 7

fn spelled(glyphs: [Glyph]) -> Text { glyphs.map(glyph => "{glyph.character}").join("") }

fn is_in_number(glyphs: [Glyph], at: Int) -> Bool {
  is_digit = glyphs.map(glyph => unicode.is_digit(glyph.character))
  is_between = is_digit.get(at - 1) == true and is_digit.get(at + 1) == true
  is_digit.get(at) == true or (is_between and glyphs[at] is not :space)
}

// Moves a cut back to the start of any number that it falls inside.
fn moved_cut(glyphs: [Glyph], cut: Int) -> Int {
  var at = cut
  while is_in_number(glyphs, at - 1) and is_in_number(glyphs, at) { at -= 1 }
  at
}

fn modeled_art(art: [Glyph], room: Int) -> Text {
  if art.size <= room { return spelled(art) }
  cut = moved_cut(art, room)
  (spelled(art[..cut]) + if cut < room { "…" } else { "" }).pad_end(room)
}

fn modeled_text(text: [Glyph], width: Int, room: Int) -> Text {
  if room == 0 { return "" }
  shown = if text.size <= room {
    spelled(text)
  } else {
    spelled(text[..moved_cut(text, room - 1)]) + "…"
  }

  shown.pad_end(min(width, room))
}

test "a text and its art are cut just where a plain model cuts them" (
  lead: Glyphs,
  width: Width,
  text: Glyphs,
  tail: Glyphs,
  is_on_top: Bool,
) {
  art = spelled(lead) + "_".repeat(width) + spelled(tail)
  for end in 1..=lead.size + max(width, text.size) + tail.size {
    var row = modeled_art(lead, end)
    row += modeled_text(text, width, end - row.char_count())
    row += modeled_art(tail, end - row.char_count())
    expect row_of(end, art, spelled(text)) == row.trim_end()
    if end >= art.char_count() {
      expect row_of(end + 3, art, spelled(text), neighbor: end, is_on_top)
        == "{row.pad_end(end)}|x|"
    }
  }
}
