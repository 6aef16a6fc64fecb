// What a subtitle's text field should put on screen, as terms for claims. None of this is built.
// Each rule looks back from the end of the bytes that have been read so far.
import ./latin { Accent }
import ./teletext { Color, Row, Span, Style }

// One byte of UTF-8 on screen, or the line feed that ends a row.
pub data Cell { byte: u8, style: Style }

pub const row_break: u8 = 0x8a

pub spec fn line_feed() -> Cell { Cell { byte: '\n', style: Style {} } }
pub spec fn in_style(text: [u8], style: Style) -> [Cell] { text.map(byte => Cell { byte, style }) }

pub spec fn span_cells(spans: [Span]) -> [Cell] {
  spans.flat_map(span => in_style(span.text, span.style))
}

pub spec fn cells(rows: [Row]) -> [Cell] { rows.flat_map(row => span_cells(row) + [line_feed()]) }

// The whole of a field, whose last row needs no break.
pub spec fn shown(field: [u8]) -> [Cell] { shown_so_far(field + [row_break]) }

pub spec fn shown_so_far(bytes: [u8]) -> [Cell] {
  byte = bytes.last() else return []
  before = bytes[..bytes.size - 1]
  written = followed_by(
    shown_so_far(before),
    has_gap(before),
    text_of(byte, waiting_accents(before)),
    style_after(before),
  )
  if byte == row_break { with_row_ended(written) } else { written }
}

// An empty row is left out.
pub spec fn with_row_ended(so_far: [Cell]) -> [Cell] {
  if has_open_row(so_far) { so_far + [line_feed()] } else { so_far }
}

pub spec fn has_open_row(so_far: [Cell]) -> Bool {
  so_far.last() is some(cell) and cell.byte != '\n'
}

// A gap is one space, and only between two texts in a row. It has their style if they share one.
pub spec fn followed_by(so_far: [Cell], is_after_gap: Bool, text: [u8], style: Style) -> [Cell] {
  if text.size == 0 { return so_far }
  if not (is_after_gap and has_open_row(so_far)) { return so_far + in_style(text, style) }
  space = Cell {
    byte: ' ',
    style: if so_far[so_far.size - 1].style == style { style } else { Style {} },
  }

  so_far + [space] + in_style(text, style)
}

pub spec fn is_teletext_code(byte: u8) -> Bool {
  byte <= 0x0f or byte == 0x18 or byte == 0x1c or byte == 0x1d
}

// An accent waits across these.
pub spec fn is_control(byte: u8) -> Bool {
  is_teletext_code(byte) or 0x80 <= byte <= 0x85 or byte == 0x8f
}

// A letter gets the accents that were waiting. A space or a row's end shows them by themselves.
pub spec fn text_of(byte: u8, accents: [Accent]) -> [u8] {
  if is_control(byte) or latin.accent(byte) is not none { return [] }
  if byte == ' ' or byte == row_break { return bare(accents) }
  latin.spelling(latin.character(byte) else '\u{fffd}', accents)
}

pub spec fn bare(accents: [Accent]) -> [u8] {
  accents.flat_map(accent => utf8_of(Int(accent.alone)))
}

pub spec fn waiting_accents(bytes: [u8]) -> [Accent] {
  byte = bytes.last() else return []
  waiting = waiting_accents(bytes[..bytes.size - 1])
  if latin.accent(byte) is some(accent) { return waiting + [accent] }
  if is_control(byte) { waiting } else { [] }
}

// There has been a space or a teletext code since the last text.
pub spec fn has_gap(bytes: [u8]) -> Bool {
  byte = bytes.last() else return false
  before = bytes[..bytes.size - 1]
  if text_of(byte, waiting_accents(before)).size > 0 { return false }
  byte == ' ' or is_teletext_code(byte) or has_gap(before)
}

pub spec fn style_after(bytes: [u8]) -> Style {
  Style {
    color: color_after(bytes),
    background: background_after(bytes),
    is_italic: is_switched_on(bytes, 0x80, 0x81),
    is_underlined: is_switched_on(bytes, 0x82, 0x83),
  }
}

pub spec fn color_after(bytes: [u8]) -> Color {
  byte = bytes.last() else return :white
  match byte {
    0 => :black
    1 => :red
    2 => :green
    3 => :yellow
    4 => :blue
    5 => :magenta
    6 => :cyan
    7 | 0x8a => :white
    else => color_after(bytes[..bytes.size - 1])
  }
}

pub spec fn background_after(bytes: [u8]) -> Color {
  byte = bytes.last() else return :black
  match byte {
    0x1c | 0x8a => :black
    0x1d => color_after(bytes)
    else => background_after(bytes[..bytes.size - 1])
  }
}

pub spec fn is_switched_on(bytes: [u8], on: u8, off: u8) -> Bool {
  byte = bytes.last() else return false
  byte == on or (byte != off and is_switched_on(bytes[..bytes.size - 1], on, off))
}

pub spec fn is_unknown(byte: u8) -> Bool {
  not is_control(byte)
    and byte != row_break
    and latin.accent(byte) is none
    and latin.character(byte) is none
}

// Some row in these bytes ends while an accent is waiting.
pub spec fn has_stray_accent(bytes: [u8]) -> Bool {
  byte = bytes.last() else return false
  before = bytes[..bytes.size - 1]
  (byte == row_break and waiting_accents(before).size > 0) or has_stray_accent(before)
}

// A report quotes the words with no styles, and with a slash between rows.
pub spec fn is_quoted_by(words: [Cell], quote: [u8]) -> Bool {
  if words.size == 0 { quote.size == 0 } else { quote + " / " == on_one_line(words) }
}

pub spec fn on_one_line(words: [Cell]) -> [u8] {
  words.flat_map(cell => if cell.byte == '\n' { " / ".bytes } else { [cell.byte] })
}

// The rest of this file checks the rules above against what a viewer would expect of them.

// An accent lands on the next letter and no later one, whatever padding or codes come between.
pub proof fn accent_lands_on_its_letter(before: [u8], accent: Accent, between: [u8], letter: u8) {
  require waiting_accents(before).size == 0, every byte in between { is_control(byte) }
  require 'A' <= letter <= 'z'

  spec start = before + [accent.byte] + between
  spec glyph = in_style(latin.spelling(Char(letter), [accent]), style_after(start))
  claim shown_so_far(start + [letter]).last_items(glyph.size) == glyph
  claim waiting_accents(start + [letter]).size == 0

  prove every count in 0..=between.size {
    waiting_accents(before + [accent.byte] + between[..count]) == [accent]
  }
}

// A color lasts until the next color or the end of the row.
pub proof fn color_lasts(before: [u8], code: u8, words: [u8]) {
  require code <= 7, every byte in words { byte > 7 and byte != row_break }
  claim Int(color_after(before + [code] + words)) == code
}

// Nothing that comes later removes a letter, or changes its accent or its color.
pub proof fn later_bytes_only_add(bytes: [u8], later: [u8]) {
  claim shown_so_far(bytes).is_prefix_of(shown_so_far(bytes + later))
}
