// The General Subtitle Information (GSI) block that begins each file.
import ./layout { Grid, RowLimit }
import ./timecode { FrameRate, Timecode }

pub const size = 1024

pub data Header {
  rate: FrameRate,
  start: Timecode?,     // This is none if the field isn't eight digits.
  disowns_times: Bool,  // The header says that the time codes aren't meant to be used.
  block_count: Int?,
  grid: Grid,
}

pub table Refusal    | message: Str {
  too_short          | "it's too short to be an EBU STL file, whose header takes 1,024 bytes"
  not_stl            | "it isn't an EBU STL file: its header has no format code such as STL25.01"
  unknown_frame_rate | "its frame rate isn't 24, 25, 30, 50 or 60"
  not_latin          | "its header names an alphabet other than Latin, which isn't supported"
}

pub fn parse(file: [u8]) -> Header {
  if file.size < size { fail Refusal.too_short }
  rate = parse_rate(file[3..11])

  // Tools that know only the Latin alphabet may leave the character table blank.
  alphabet = file[12..14].trim()
  if not alphabet.all(digit => digit == '0') { fail Refusal.not_latin }

  Header {
    rate,
    start: timecode.from_digits(file[256..258], file[258..260], file[260..262], file[262..264]),
    disowns_times: file[255] == '0',
    block_count: file[238..243].trim().to_int(),
    grid: parse_grid(file[11], file[253..255]),
  }
}

// Display standards 1 and 2 are teletext. For any other, the header says how many rows there are.
fn parse_grid(display_standard: u8, max_rows: [u8]) -> Grid {
  if display_standard is '1' | '2' { return :teletext }
  number = max_rows.trim().to_int() else return :unknown
  :open(RowLimit.of(number) else return :unknown)
}

// The disk format code, such as STL25.01, holds the frame rate.
fn parse_rate(format_code: [u8]) -> FrameRate {
  digits = format_code.strip_prefix("STL")?.strip_suffix(".01") else fail Refusal.not_stl
  number = digits.to_int() else fail Refusal.not_stl
  FrameRate.of(number) else fail Refusal.unknown_frame_rate
}
