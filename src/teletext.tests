import ./samples { coded }

fn words(field: Str) -> Text { decode(coded(field)).plain_text() }

// Shows each span as (color/background text), with * for italics and _ for underlining.
fn styled(field: Str) -> Text {
  decode(coded(field)).rows.map(row => row.map(span => describe(span)).join("")).join(" / ")
}

fn describe(span: Span) -> Text {
  style = span.style
  if style == Style {} { return span.text }
  var label = "{style.color.name}/{style.background.name}"
  if style.is_italic { label.add("*") }
  if style.is_underlined { label.add("_") }
  "({label} {span.text})"
}

test words {
  ""                              => ""
  "[0d0b0b]  One  two [0a0a8a8a0d0b0b]three[0a0a8f8f]" => "One two / three"
  "one[01]two[80]three[8485]four" => "one twothreefour"
  "[c2]et[c2]e [cb]ca [cf]Ze"     => "été ça Že"
  "caf[c28f8f]e"                  => "café"
  "a[c201]e"                      => "a é"
  "2[c3] 3"                       => "2^3"
}

test styled {
  "[07]a[01]b c[02]d"    => "a (red/black b c) (green/black d)"
  "[03]a[04]b[05]c[06]d" => "(yellow/black a) (blue/black b) (magenta/black c) (cyan/black d)"
  "[01]a[8a]b"           => "(red/black a) / b"
  "[071d00]a[1c07]b"     => "(black/white a) b"
  "[041d03]a[8a]b"       => "(yellow/blue a) / b"
  "[80]a[8a]b[81]c"      => "(white/black* a) / (white/black* b)c"
  "[82]a b [83]c"        => "(white/black_ a b) c"
}

test "an accent at the end of a row doesn't land on the next row's letter" {
  decoded = decode(coded("a[c28a]e"))
  expect decoded.plain_text() == "a´ / e" and decoded.has_stray_accent
  expect not decode(coded("[c2] [c2]e")).has_stray_accent
}

test "an unknown byte leaves a mark, and takes any accent that it was given" {
  decoded = decode(coded("a[c2e5]e[7fe5]"))
  expect decoded.plain_text() == "a\u{fffd}\u{301}e\u{fffd}\u{fffd}"
  expect decoded.has_unknown_bytes
}

test "whatever the bytes, no row is blank or padded" (field: List<u8>) {
  for row in decode(field).rows {
    text = row.map(span => span.text).join("")
    expect not text.is_empty() and text == text.trim() and not text.contains("  ")
  }
}
