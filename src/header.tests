import ./samples { SampleHeader }

test "reads the frame rate, the start and the number of blocks" {
  sample = SampleHeader { format_code: "STL30.01", start: "09583012", block_count: "  412" }
  expect parse(sample.bytes()) == Header {
    rate: 30,
    start: Timecode { hours: 9, minutes: 58, seconds: 30, frames: 12 },
    disowns_times: false,
    block_count: 412,
    grid: :teletext,
  }
}

test "blank fields are left unknown, and a blank alphabet is Latin" {
  header = parse(SampleHeader { start: "", alphabet: "", time_status: "0" }.bytes())
  expect header.start is none and header.block_count is none and header.disowns_times
}

test "refuses a file that it would misread" {
  expect parse(SampleHeader {}.bytes()[..1023]) fails :too_short
  expect parse(
    SampleHeader { format_code: each("", "STL25.02", "STLxx.01") }.bytes()
  ) fails :not_stl
  expect parse(
    SampleHeader { format_code: each("STL00.01", "STL29.01") }.bytes()
  ) fails :unknown_frame_rate
  expect parse(SampleHeader { alphabet: each("01", "02", "03", "04") }.bytes()) fails :not_latin
}

test "open subtitles count rows as the header says" {
  expect parse(SampleHeader { display: each("0", ""), max_rows: "11" }.bytes()).grid == :open(11)
  expect parse(SampleHeader { display: "0", max_rows: each("", "00") }.bytes()).grid == :unknown
  expect parse(SampleHeader { display: "2", max_rows: "11" }.bytes()).grid == :teletext
}
