// What a WebVTT file should hold, as terms for claims. None of this is built.

pub spec fn escaped(text: [u8]) -> [u8] { text.flat_map(byte => escaped_byte(byte)) }

spec fn escaped_byte(byte: u8) -> [u8] {
  match byte {
    '&' => "&amp;"
    '<' => "&lt;"
    '>' => "&gt;"
    else => [byte]
  }
}

// The words that a player shows for some text. It's none if the text has a tag, an arrow's head or
// any other character reference.
spec fn unescaped(text: [u8]) -> List<u8>? {
  decreases text.size

  first = text.first() else return []
  if text.starts_with("&amp;") { return ['&'] + try unescaped(text[5..]) }
  if text.starts_with("&lt;") { return ['<'] + try unescaped(text[4..]) }
  if text.starts_with("&gt;") { return ['>'] + try unescaped(text[4..]) }
  if first is '&' | '<' | '>' { none } else { [first] + try unescaped(text[1..]) }
}

// A player shows exactly the subtitle's words, and takes none of them for markup.
pub proof fn escaped_text_reads_back(text: [u8]) {
  claim unescaped(escaped(text)) == some(text)

  if text.size > 0 {
    escaped_text_reads_back(text[1..])
    prove escaped(text) == escaped_byte(text[0]) + escaped(text[1..])
  }
}
