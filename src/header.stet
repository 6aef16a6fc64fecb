// The General Subtitle Information (GSI) block that begins each file.
import ./layout { Grid, RowLimit }
import ./timecode { FrameRate, Timecode }

pub const size = 1024

pub data Header {
  rate: FrameRate,
  start: Timecode?,     // This is none if the field isn't eight digits.
  disowns_times: Bool,  // The header says that the time codes aren't meant to be used.
  block_count: Int?,
  grid: Grid,
}

pub table Refusal    | message: Str {
  too_short          | "it's too short to be an EBU STL file, whose header takes 1,024 bytes"
  not_stl            | "it isn't an EBU STL file: its header has no format code such as STL25.01"
  unknown_frame_rate | "its frame rate isn't 24, 25, 30, 50 or 60"
  not_latin          | "its header names an alphabet other than Latin, which isn't supported"
}

spec fn are_digits(bytes: [u8]) -> Bool {
  every byte in bytes { '0' <= byte <= '9' }
}

spec fn two_digits(file: [u8], at: Int) -> Int {
  require 0 <= at and at + 2 <= file.size

  10 * (file[at] - '0') + (file[at + 1] - '0')
}

pub fn parse(file: [u8]) -> Header {
  // A Latin file at either of the format's frame rates is accepted.
  claim if file.size >= 1024
      and (file[3..11] == "STL25.01" or file[3..11] == "STL30.01")
      and file[12..14] == "00" {
    succeeds
  }

  // The rate and the start are the ones in the file.
  claim if succeeds { file.size >= 1024 and result.rate == two_digits(file, 6) }
  claim if succeeds {
    if are_digits(file[256..264]) {
      result.start is some(start)
        and start.hours == two_digits(file, 256)
        and start.minutes == two_digits(file, 258)
        and start.seconds == two_digits(file, 260)
        and start.frames == two_digits(file, 262)
    } else {
      result.start is none
    }
  }

  if file.size < size { fail Refusal.too_short }
  rate = parse_rate(file[3..11])

  // Tools that know only the Latin alphabet may leave the character table blank.
  alphabet = file[12..14].trim()
  if not alphabet.all(digit => digit == '0') { fail Refusal.not_latin }

  Header {
    rate,
    start: timecode.from_digits(file[256..258], file[258..260], file[260..262], file[262..264]),
    disowns_times: file[255] == '0',
    block_count: file[238..243].trim().to_int(),
    grid: parse_grid(file[11], file[253..255]),
  }
}

// Display standards 1 and 2 are teletext. For any other, the header says how many rows there are.
fn parse_grid(display_standard: u8, max_rows: [u8]) -> Grid {
  if display_standard is '1' | '2' { return :teletext }
  number = max_rows.trim().to_int() else return :unknown
  :open(RowLimit.of(number) else return :unknown)
}

// The disk format code, such as STL25.01, holds the frame rate.
fn parse_rate(format_code: [u8]) -> FrameRate {
  digits = format_code.strip_prefix("STL")?.strip_suffix(".01") else fail Refusal.not_stl
  number = digits.to_int() else fail Refusal.not_stl
  FrameRate.of(number) else fail Refusal.unknown_frame_rate
}
