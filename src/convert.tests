import ./samples { SampleBlock, SampleHeader, coded, sample_file }

fn hello() -> SampleBlock { SampleBlock { text: coded("Hello") } }

fn messages(conversion: Conversion) -> List<Text> {
  conversion.notices.map(notice => notice.message())
}

fn needs_review(conversion: Conversion) -> Bool {
  conversion.notices.any(notice => notice.needs_review())
}

// Converts this block after a sound one, and gives the caption count, the remarks and the verdict.
fn outcome(block: SampleBlock) -> (Int, List<Remark>, Bool) {
  conversion = convert(sample_file([SampleBlock { ..hello(), number: 9 }, block]))
  remarks = conversion.notices.filter_map(notice => {
    if notice is :subtitle(remark, _, _) { some(remark) } else { none }
  })

  (conversion.captions.size - 1, remarks, needs_review(conversion))
}

test outcome {
  hello()                                         => (1, [], false)
  SampleBlock { ..hello(), time_in: [9, 59, 59, 0] } => (1, [:clipped], false)
  SampleBlock { ..hello(), time_in: [9, 0, 0, 0], time_out: [10, 0, 0, 0] } =>
    (0, [:before_start], false)
  SampleBlock { ..hello(), time_out: [10, 0, 0, 0] } => (0, [:no_duration], true)
  SampleBlock { text: coded("[e5]"), comment: 1 } => (0, [:comment], false)
  SampleBlock { text: coded("[0d0b0b] [8a]") }    => (0, [:no_text], false)
  SampleBlock { ..hello(), time_out: [10, 0, 2, 25] } => (0, [:no_such_time], true)
  SampleBlock { ..hello(), time_out: [10, 0, 1, 0] } => (0, [:no_duration], true)
  SampleBlock { ..hello(), extension: 0 }         => (1, [:incomplete], true)
  SampleBlock { text: coded("[e5c2]") }           => (1, [:stray_accent, :unknown_bytes], true)
}

test "blocks that disagree get the first one's times" {
  later = SampleBlock { ..hello(), time_out: [10, 0, 9, 0] }
  conversion = convert(sample_file([SampleBlock { ..hello(), extension: 0 }, later]))
  expect conversion.captions.map(caption => caption.shown.end_ms) == [2000]
  expect conversion.notices is [:subtitle(:mixed_times, _, _)]
}

test "a subtitle with only some blocks marked as a comment needs review" {
  first_marked = each(u8(0), 1)
  pieces = [u8(0), 1, 0xff].map(extension => {
    is_comment = extension != 0xff and extension >= first_marked
    SampleBlock { ..hello(), extension, comment: if is_comment { 1 } else { 0 } }
  })

  expect needs_review(convert(sample_file(pieces)))
}

type Bit = u8 where it <= 1
type Marks = List<(Bit, Bit, Bit)> where 1 <= it.size <= 5

test "a subtitle needs review unless its blocks agree on whose they are" (marks: Marks) {
  pieces = List.filled_by(marks.size, index => {
    (group, number, comment) = marks[index]
    extension = if index == marks.size - 1 { 0xff } else { u8(index) }
    SampleBlock { ..hello(), extension, group, number, comment }
  })

  expect needs_review(convert(sample_file(pieces))) == marks.any(mark => mark != marks[0])
}

test "the user's start replaces the header's, even a broken one" {
  file = sample_file([hello()], SampleHeader { start: each("10000000", "", "99999999") })
  expect convert(file, Timecode.read("09:00:00:05")).captions[0].shown.begin_ms == 3_600_800
  expect convert(file, Timecode.read("09:00:00:25")) fails BadStart.from_user
}

test "the start is never guessed" {
  file = sample_file([hello()], SampleHeader { start: each("", "10000025") })
  expect convert(file) fails BadStart.in_header
}

test "a start that drops every subtitle needs review" {
  conversion = convert(sample_file([hello()], SampleHeader { start: "11000000" }))
  expect needs_review(conversion)
  expect messages(conversion) == [
    `subtitle 1 (10:00:01:00 to 10:00:02:00) dropped, as it ends before the program starts: "Hello"`,
    "no subtitle falls in the program; if its start is wrong, set it with --start",
  ]
}

test "blocks that aren't text are reported, and don't interrupt a subtitle" {
  pieces = [u8(0), 0xfe, 0xf0, 0xff].map(extension => SampleBlock { ..hello(), extension })
  conversion = convert(sample_file(pieces, SampleHeader { time_status: "0", block_count: "1" }))
  expect conversion.captions.map(caption => caption.rows[0][0].text) == ["HelloHello"]
  expect conversion.notices == [:disowned_times, :user_data(2), :reserved_block(3)]
  expect conversion.notices.map(notice => notice.needs_review()) == [false, false, true]
  expect messages(conversion)[0]
    == "the header marks the time codes as not meant for use, so check the timing"
}

test "a file that's cut short keeps what it has" {
  file = sample_file([hello()], SampleHeader { block_count: "00002" })
  conversion = convert(file[..1024 + 19])
  expect conversion.captions[0].rows[0][0].text == "Hel"
  expect messages(conversion) == [
    "block 1 is cut short, at 19 of 128 bytes",
    "the header promises 2 blocks, but the file has 1",
  ]
  expect needs_review(convert(file[..each(1024..file.size)]))
}

fn timing_line(row: u8, justification: u8) -> Text {
  file = sample_file([SampleBlock { ..hello(), row, justification }])
  webvtt.write(convert(file).captions).lines()[2]
}

test timing_line {
  1, 1  => "00:00:01.000 --> 00:00:02.000 line:4% position:10% align:left"
  22, 2 => "00:00:01.000 --> 00:00:02.000 line:88%"
  0, 3  => "00:00:01.000 --> 00:00:02.000 position:90% align:right"
  99, 0 => "00:00:01.000 --> 00:00:02.000"
}

test "a caption is placed by its first block, the header's grid and its own number of rows" {
  blocks = [
    SampleBlock { text: coded("c"), row: 2, justification: 3 },
    SampleBlock { text: coded("a[8a8a]b[8a]"), extension: 0, row: 11, justification: 1 },
  ]

  (display, top_percent) = each(("1", 44), ("0", 82))
  caption = convert(sample_file(blocks, SampleHeader { display, max_rows: "11" })).captions[0]
  expect caption.top_percent == top_percent and caption.alignment == :left
}

test "a missing block at the end of the file needs review" {
  conversion = convert(sample_file([hello()], SampleHeader { block_count: "00002" }))
  expect conversion.notices == [:missing_blocks(2, 1)] and needs_review(conversion)
  expect convert(sample_file([hello()], SampleHeader { block_count: "00001" })).notices == []
}
