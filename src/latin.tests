fn with_accent(byte: u8, letters: Str) -> Text {
  mark = accent(byte) else panic("not an accent")
  letters.char_list().map(letter => accented(letter, [mark])).join("")
}

// Every accented letter in ISO 6937. The answers are from the GNU C library's iconv.
test with_accent {
  0xc1, "AEIOUaeiou"               => "ÀÈÌÒÙàèìòù"
  0xc2, "ACEILNORSUYZaceilnorsuyz" => "ÁĆÉÍĹŃÓŔŚÚÝŹáćéíĺńóŕśúýź"
  0xc3, "ACEGHIJOSUWYaceghijosuwy" => "ÂĈÊĜĤÎĴÔŜÛŴŶâĉêĝĥîĵôŝûŵŷ"
  0xc4, "AINOUainou"               => "ÃĨÑÕŨãĩñõũ"
  0xc5, "AEIOUaeiou"               => "ĀĒĪŌŪāēīōū"
  0xc6, "AGUagu"                   => "ĂĞŬăğŭ"
  0xc7, "CEGIZcegz"                => "ĊĖĠİŻċėġż"
  0xc8, "AEIOUYaeiouy"             => "ÄËÏÖÜŸäëïöüÿ"
  0xca, "AUau"                     => "ÅŮåů"
  0xcb, "CGKLNRSTcgklnrst"         => "ÇĢĶĻŅŖŞŢçģķļņŗşţ"
  0xcd, "OUou"                     => "ŐŰőű"
  0xce, "AEIUaeiu"                 => "ĄĘĮŲąęįų"
  0xcf, "CDELNRSTZcdelnrstz"       => "ČĎĚĽŇŘŠŤŽčďěľňřšťž"
}

test "the first edition's codes, and letters that Unicode doesn't compose" {
  expect with_accent(0xc9, "aU") == "äÜ"
  expect with_accent(0xc2, "g") == "ģ"
  expect accented('e', [:low_line, :acute]) == "é\u{332}"
  expect with_accent(0xc2, "q") == "q\u{301}"
}

test character {
  'A'  => 'A'
  0x24 => '¤'
  0xa4 => '$'
  0xaf => '↓'
  0xbf => '¿'
  0xd5 => '♪'
  0xdf => '⅞'
  0xe8 => 'Ł'
  0xfb => 'ß'
  0xff => '\u{ad}'
  0x1f => none
  0x7f => none
  0xc2 => none
  0xe5 => none
}

expect upper_half.size == 96

fn sixteen_from(first: u8) -> Text {
  List.filled_by(16, index => "{character(first + u8(index)) else '?'}").join("")
}

// These are the GNU C library's answers for its two editions of ISO 6937, taken together. It has
// look-alikes at 0xD0, 0xE0 and 0xE2: an em dash, the ohm sign and the Icelandic eth.
test sixteen_from {
  0x70 => "pqrstuvwxyz\{|}~?"
  0x80 => "????????????????"
  0x90 => "????????????????"
  0xa0 => "\u{a0}¡¢£$¥#§¤‘“«←↑→↓"
  0xb0 => "°±²³×µ¶·÷’”»¼½¾¿"
  0xc0 => "????????????????"
  0xd0 => "\u{2015}¹®©™♪¬¦????⅛⅜⅝⅞"
  0xe0 => "\u{3a9}Æ\u{110}ªĦ?ĲĿŁØŒºÞŦŊŉ"
  0xf0 => "ĸæđðħıĳŀłøœßþŧŋ\u{ad}"
}

expect Accent.all.map(each => "{each.alone}").join("") == "`´^~¯˘˙¨¨˚¸_\u{02dd}˛ˇ"

test "every character with one or two accents is composed" {
  for byte in 0x21..=0xff {
    letter = character(u8(byte)) else '\u{fffd}'
    for first in Accent.all {
      marked = "{letter}{first.combining}"
      expect accented(letter, [first]) == unicode.nfc(marked) or marked == "g\u{301}"
      for second in Accent.all {
        expect accented(letter, [first, second]) == unicode.nfc("{marked}{second.combining}")
      }
    }
  }
}
