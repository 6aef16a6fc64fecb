// Decodes a subtitle's text field into rows of styled text.
import ./latin { Accent }
import ./screen

// These are in the order of their control codes, 0x00 to 0x07.
pub type Color = black | red | green | yellow | blue | magenta | cyan | white

pub data Style {
  color: Color = :white,
  background: Color = :black,
  is_italic: Bool = false,
  is_underlined: Bool = false,
}

pub type Span { pub readonly style: Style, pub readonly text: Text }
  claim latin.is_printable(@text)

pub type Row = List<Span> where it.size > 0

// No row is empty, or begins or ends with a space.
pub data Decoded {
  rows: List<Row> = [],
  has_unknown_bytes: Bool = false,  // Each is shown as the replacement character.
  has_stray_accent: Bool = false,   // An accent at the end of a row is shown by itself.
}

// The words alone, on one line.
pub fn Decoded.plain_text(self) -> Text {
  claim screen.is_quoted_by(screen.cells(@rows), result)

  proof rows_are_quoted(@rows)
  @rows.map(row => row.map(span => span.text).join("")).join(" / ")
}

proof fn rows_are_quoted(rows: [Row]) {
  claim screen.is_quoted_by(
    screen.cells(rows),
    rows.map(row => row.map(span => span.text).join("")).join(" / "),
  )

  if rows.last() is some(last) {
    rows_are_quoted(rows[..rows.size - 1])
    spans_are_quoted(last)
  }
}

proof fn spans_are_quoted(spans: [Span]) {
  claim screen.on_one_line(screen.span_cells(spans)) == spans.map(span => span.text).join("")

  if spans.last() is some(last) {
    spans_are_quoted(spans[..spans.size - 1])
    text_is_quoted(last.text, last.style)
  }
}

proof fn text_is_quoted(text: [u8], style: Style) {
  require every byte in text { byte != '\n' }
  claim screen.on_one_line(screen.in_style(text, style)) == text
}

type Decoder {
  decoded: Decoded = Decoded {},
  row: List<Span> = [],
  style: Style = Style {},
  accents: List<Accent> = [],  // These are waiting for their letter.
  is_after_gap: Bool = false,
}

spec fn Decoder.cells(self) -> [screen.Cell] {
  screen.cells(@decoded.rows) + screen.span_cells(@row)
}

spec fn Decoder.has_read(self, bytes: [u8]) -> Bool {
  @cells() == screen.shown_so_far(bytes)
    and @style == screen.style_after(bytes)
    and @accents == screen.waiting_accents(bytes)
    and @is_after_gap == screen.has_gap(bytes)
    and @decoded.has_unknown_bytes == bytes.any(byte => screen.is_unknown(byte))
    and @decoded.has_stray_accent == screen.has_stray_accent(bytes)
}

pub fn decode(field: [u8]) -> Decoded {
  // Every letter is there, in order and in its row, with its own accents and style.
  claim screen.cells(result.rows) == screen.shown(field)

  // Damage is noticed.
  claim result.has_unknown_bytes == field.any(byte => screen.is_unknown(byte))
  claim result.has_stray_accent == screen.has_stray_accent(field + [screen.row_break])

  var decoder = Decoder {}
  for at, byte in field {
    invariant decoder.has_read(field[..at])

    decoder.read(byte)
  }

  decoder.end_row()
  decoder.decoded
}

fn Decoder.read(edit self, byte: u8) {
  claim every before: List<u8> {
    if (old self).has_read(before) { @has_read(before + [byte]) }
  }

  match byte {
    0x00..=0x0f | 0x18 | 0x1c | 0x1d => @apply_teletext_code(byte)
    ' ' => if @accents.is_empty() { @is_after_gap = true } else { @write_accents_alone() }
    0x80 | 0x81 => @style.is_italic = byte == 0x80
    0x82 | 0x83 => @style.is_underlined = byte == 0x82
    0x84 | 0x85 => {}  // Boxing. A player draws its own box behind every caption.
    0x8a => @end_row()
    0x8f => {}  // This fills the unused part of a block.
    else => @read_character(byte)
  }
}

// On a teletext page each of these codes takes a cell, so it's often all that separates two words.
// Those for flashing, boxes, sizes and concealing do nothing more here.
fn Decoder.apply_teletext_code(edit self, code: u8) {
  @is_after_gap = true
  match code {
    0x00..=0x07 => @style.color = Color.all[code]
    0x1c => @style.background = :black
    0x1d => @style.background = @style.color
    else => {}
  }
}

fn Decoder.read_character(edit self, byte: u8) {
  if latin.accent(byte) is some(accent) {
    @accents.push(accent)
    return
  }

  letter = latin.character(byte)
  if letter is none { @decoded.has_unknown_bytes = true }
  @write(latin.accented(letter else '\u{fffd}', @accents))
  @accents.clear()
}

fn Decoder.write_accents_alone(edit self) {
  require not @accents.is_empty()
  claim @cells()
    == screen.followed_by((old self).cells(), old @is_after_gap, screen.bare(old @accents), @style)
  claim @accents.is_empty() and not @is_after_gap and screen.bare(old @accents).size > 0

  var text = ""
  for accent in replace(edit @accents, []) { text.push_char(accent.alone) }
  @write(text)
}

fn Decoder.write(edit self, text: Str) {
  proved require latin.is_printable(text)
  claim @cells() == screen.followed_by((old self).cells(), old @is_after_gap, text, @style)

  if @is_after_gap and @row.last() is some(previous) {
    // A space between two styles has neither, so that no underline or background sticks out.
    gap_style = if previous.style == @style { @style } else { Style {} }
    extend_row(edit @row, gap_style, " ")
  }

  @is_after_gap = false
  extend_row(edit @row, @style, text)
}

fn extend_row(edit row: List<Span>, style: Style, text: Str) {
  proved require latin.is_printable(text)
  claim screen.span_cells(row) == screen.span_cells(old row) + screen.in_style(text, style)

  if edit row.last() is some(span) and span.style == style {
    span.text.add(text)
  } else {
    row.push(Span { style, text })
  }
}

// Teletext begins each row as white on black. Italics and underlining last until they're turned
// off.
fn Decoder.end_row(edit self) {
  claim @cells() == screen.with_row_ended(
    screen.followed_by((old self).cells(), old @is_after_gap, screen.bare(old @accents), old @style)
  )
  claim @row.is_empty() and @accents.is_empty()
  claim @decoded.has_stray_accent == (old @decoded.has_stray_accent or old @accents.size > 0)
  claim @is_after_gap == (old @is_after_gap and screen.bare(old @accents).size == 0)
  claim @style == Style { ..old @style, color: :white, background: :black }

  if not @accents.is_empty() {
    @decoded.has_stray_accent = true
    @write_accents_alone()
  }

  prove screen.has_open_row(@cells()) == not @row.is_empty()

  // Double-height text has an empty row between its lines.
  if not @row.is_empty() { @decoded.rows.push(replace(edit @row, [])) }
  @style = Style { ..@style, color: :white, background: :black }
}
