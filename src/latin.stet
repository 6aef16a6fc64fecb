// The format's character table 00, which is ISO 6937. An accent is a byte before its letter.
import unicode

const unassigned: Char = '\u{fffd}'

// Bytes 0xA0 to 0xFF, sixteen to a line. The third line's bytes are the accents.
const upper_half: List<Char> = [
  "\u{a0}¡¢£$¥#§¤‘“«←↑→↓",
  "°±²³×µ¶·÷’”»¼½¾¿",
  "\u{fffd}".repeat(16),
  "―¹®©™♪¬¦\u{fffd}\u{fffd}\u{fffd}\u{fffd}⅛⅜⅝⅞",
  "ΩÆĐªĦ\u{fffd}ĲĿŁØŒºÞŦŊŉ",
  "ĸæđðħıĳŀłøœßþŧŋ\u{ad}",
].join("").char_list()

const upper_half_has_no_controls = upper_half.all(each => each >= ' ')

// Returns none for a control code, an accent or a byte that the table leaves out.
pub fn character(byte: u8) -> Char? {
  claim if result is some(letter) { letter >= ' ' }
  claim if 0x20 <= byte <= 0x7e and byte != 0x24 { result is some(letter) and Int(letter) == byte }

  prove upper_half_has_no_controls

  match byte {
    0x24 => '¤'
    0x20..=0x7e => Char(byte)
    0xa0..=0xff if upper_half[byte - 0xa0] != unassigned => upper_half[byte - 0xa0]
    else => none
  }
}

// `alone` is how the accent looks with no letter under it.
pub table Accent | byte: u8 | combining: Char | alone: Char {
  grave          | 0xc1     | '\u{300}'       | '`'
  acute          | 0xc2     | '\u{301}'       | '´'
  circumflex     | 0xc3     | '\u{302}'       | '^'
  tilde          | 0xc4     | '\u{303}'       | '~'
  macron         | 0xc5     | '\u{304}'       | '¯'
  breve          | 0xc6     | '\u{306}'       | '˘'
  dot            | 0xc7     | '\u{307}'       | '˙'
  diaeresis      | 0xc8     | '\u{308}'       | '¨'
  umlaut         | 0xc9     | '\u{308}'       | '¨'
  ring           | 0xca     | '\u{30a}'       | '˚'
  cedilla        | 0xcb     | '\u{327}'       | '¸'
  low_line       | 0xcc     | '\u{332}'       | '_'
  double_acute   | 0xcd     | '\u{30b}'       | '\u{02dd}'
  ogonek         | 0xce     | '\u{328}'       | '˛'
  caron          | 0xcf     | '\u{30c}'       | 'ˇ'
}

pub fn accent(byte: u8) -> Accent? {
  claim (result is not none) == (0xc1 <= byte <= 0xcf)
  claim if result is some(found) { found.byte == byte }

  Accent.all.first_where(each => each.byte == byte)
}

// The text isn't empty, and has no line break or other ASCII code below a space.
pub spec fn is_printable(text: [u8]) -> Bool {
  text.size > 0 and every byte in text { byte >= ' ' }
}

// A letter with these accents on it, as Unicode spells that.
pub spec fn spelling(letter: Char, accents: [Accent]) -> [u8] {
  if letter == 'g' and accents == [:acute] { return "ģ" }
  marked = utf8_of(Int(letter)) + accents.flat_map(each => utf8_of(Int(each.combining)))
  composed = unicode.nfc_spec(marked)
  if accents.size > 0 and is_printable(composed) { composed } else { marked }
}

// Returns the letter with its accents, as one character if Unicode has one.
pub fn accented(letter: Char, accents: [Accent]) -> Text {
  claim result == spelling(letter, accents)
  claim if letter >= ' ' { is_printable(result) }

  var text = "{letter}"
  if accents.is_empty() { return text }

  // Latvian's ģ has its cedilla drawn above the letter, and ISO 6937 codes that as an acute.
  if letter == 'g' and accents == [:acute] { return "ģ" }

  for each in accents { text.push_char(each.combining) }

  // Composing never makes a control code, but the library doesn't claim that. Either spelling
  // looks the same.
  composed = unicode.nfc(text)
  if not composed.is_empty() and composed.bytes.all(byte => byte >= ' ') { composed } else { text }
}
