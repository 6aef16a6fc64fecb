// What a WebVTT file should hold, as terms for claims. None of this is built.
import ./latin
import ./teletext { Color, Row, Span, Style }
import ./webvtt { Caption }

pub spec fn cues(captions: [Caption]) -> [u8] { captions.flat_map(caption => cue(caption)) }

// A blank line, the times and the position, and then a line for each row.
pub spec fn cue(caption: Caption) -> [u8] {
  "\n" + timing_line(caption) + "\n" + lines(caption.rows)
}

pub spec fn timing_line(caption: Caption) -> [u8] {
  top: [u8] = if caption.top_percent is some(percent) {
    " line:" + signed_decimal(percent) + "%"
  } else {
    ""
  }

  side: [u8] = match caption.alignment {
    :left => " position:10% align:left"
    :center => ""
    :right => " position:90% align:right"
  }

  clock(caption.shown.begin_ms) + " --> " + clock(caption.shown.end_ms) + top + side
}

pub spec fn clock(ms: Int) -> [u8] {
  seconds = ms / 1000
  minutes = seconds / 60
  zero_padded(minutes / 60, 2)
    + ":"
    + zero_padded(minutes % 60, 2)
    + ":"
    + zero_padded(seconds % 60, 2)
    + "."
    + zero_padded(ms % 1000, 3)
}

pub spec fn lines(rows: [Row]) -> [u8] { rows.flat_map(row => line(row) + "\n") }
pub spec fn line(spans: [Span]) -> [u8] { spans.flat_map(span => styled(span)) }

// Each span closes its own tags, so no style runs on to other words.
pub spec fn styled(span: Span) -> [u8] {
  style = span.style
  underlined = tagged(style.is_underlined, "u", "", escaped(span.text))
  italic = tagged(style.is_italic, "i", "", underlined)
  tagged(class_list(style).size > 0, "c", class_list(style), italic)
}

spec fn tagged(is_wanted: Bool, tag: [u8], classes: [u8], inner: [u8]) -> [u8] {
  if is_wanted { "<" + tag + classes + ">" + inner + "</" + tag + ">" } else { inner }
}

pub spec fn class_list(style: Style) -> [u8] {
  background = webvtt.readable_background(style)
  text_class: [u8] = if style.color == :white { "" } else { "." + css_name(style.color) }
  if background == :black { text_class } else { text_class + ".bg_" + css_name(background) }
}

spec fn css_name(color: Color) -> [u8] {
  if color == :green { "lime" } else { color.name }
}

pub spec fn escaped(text: [u8]) -> [u8] { text.flat_map(byte => escaped_byte(byte)) }

spec fn escaped_byte(byte: u8) -> [u8] {
  match byte {
    '&' => "&amp;"
    '<' => "&lt;"
    '>' => "&gt;"
    else => [byte]
  }
}

// The words that a player shows for some text. It's none if the text has a tag, an arrow's head or
// any other character reference.
spec fn unescaped(text: [u8]) -> List<u8>? {
  decreases text.size

  first = text.first() else return []
  if text.starts_with("&amp;") { return ['&'] + try unescaped(text[5..]) }
  if text.starts_with("&lt;") { return ['<'] + try unescaped(text[4..]) }
  if text.starts_with("&gt;") { return ['>'] + try unescaped(text[4..]) }
  if first is '&' | '<' | '>' { none } else { [first] + try unescaped(text[1..]) }
}

// A player shows exactly the subtitle's words, and takes none of them for markup.
pub proof fn escaped_text_reads_back(text: [u8]) {
  claim unescaped(escaped(text)) == some(text)

  if text.size > 0 {
    escaped_text_reads_back(text[1..])
    prove escaped(text) == escaped_byte(text[0]) + escaped(text[1..])
  }
}

// No words can end a cue early or begin another, which would take a blank line or an arrow.
pub proof fn row_is_one_harmless_line(row: Row) {
  claim latin.is_printable(line(row))
  claim every at in 0..line(row).size { not appears_at(line(row), "-->", at) }

  line_is_harmless(row)
}

// The text has no control code, and can't complete an arrow, whatever comes before it.
spec fn is_harmless(text: [u8]) -> Bool {
  every at, byte in text {
    byte >= ' ' and (byte != '>' or (at > 0 and text[at - 1] != '-'))
  }
}

proof fn line_is_harmless(spans: [Span]) {
  claim is_harmless(line(spans)) and line(spans).size >= spans.size

  if spans.last() is some(span) {
    line_is_harmless(spans[..spans.size - 1])
    span_is_harmless(span)
  }
}

proof fn span_is_harmless(span: Span) {
  claim is_harmless(styled(span)) and styled(span).size > 0

  prove every byte in escaped(span.text) { byte >= ' ' and byte != '>' }
}
