// Writes generated subtitles as a file, converts it, and compares the cues with what was meant.
import ./convert
import ./samples { SampleBlock, SampleHeader, coded, sample_file }
import ./webvtt

table Word | field: Str          | cue_text: Str {
  plain    | "tea"               | "tea"
  french   | "[c2]et[c2]e"       | "été"
  polish   | "[c7]z[c2]o[f8c2]c" | "żółć"
  markup   | "<-->&"             | "&lt;--&gt;&amp;"
}

table Ink | code: u8 | class: Str {
  red     | 1        | "red"
  green   | 2        | "lime"
  cyan    | 6        | "cyan"
  white   | 7        | ""
}

// With no ink, a word has the color of the one before it in its row.
data Item { word: Word, ink: Ink?, begins_row: Bool }
type Items = List<Item> where 1 <= it.size <= 20
type BlockFill = Int where 1 <= it <= 112
type Frames = Int where -100 <= it <= 200_000
type Length = Int where 1 <= it <= 200

// `begin` is in frames from the program's start, and each block gets `fill` bytes of the text.
data Meant { items: Items, fill: BlockFill, begin: Frames, length: Length }

fn text_field(items: [Item]) -> List<u8> {
  var field = List<u8>()
  for item in items {
    if item.begins_row { field.push(0x8a) }
    field.push(item.ink?.code else ' ')
    field.extend(coded(item.word.field))
  }

  field
}

fn time_code(from_start: Int, rate: Int) -> [u8; 4] {
  frames = 36_000 * rate + from_start
  seconds = frames / rate
  [u8(seconds / 3600), u8(seconds / 60 % 60), u8(seconds % 60), u8(frames % rate)]
}

fn blocks_of(meant: Meant, number: u16, rate: Int) -> List<SampleBlock> {
  field = text_field(meant.items)
  pieces = field.chunks(meant.fill).list()
  List.filled_by(pieces.size, index => SampleBlock {
    text: pieces[index],
    number,
    extension: if index == pieces.size - 1 { 0xff } else { u8(index) },
    time_in: time_code(meant.begin, rate),
    time_out: time_code(meant.begin + meant.length, rate),
  })
}

fn expected_time(frames: Int, rate: Int) -> Text {
  seconds = frames / rate
  clock = "{(seconds / 3600).zero_pad(2)}:{(seconds / 60 % 60).zero_pad(2)}"
  "{clock}:{(F64(frames % (60 * rate)) / F64(rate)).to_fixed(3).pad_start(6, '0')}"
}

fn expected_text(items: [Item]) -> Text {
  var words = List<(Int, Ink, Text)>(), row = 0, ink = Ink.white
  for item in items {
    if item.begins_row {
      row += 1
      ink = :white
    }

    ink = item.ink else ink
    words.push((row, ink, item.word.cue_text))
  }

  lines = words.chunks_by(word => word.0).map(line => {
    line
      .chunks_by(word => word.1)
      .map(run => {
        text = run.map(word => word.2).join(" ")
        if run[0].1 == :white { text } else { "<c.{run[0].1.class}>{text}</c>" }
      })
      .join(" ")
  })

  lines.join("\n")
}

test "each subtitle is one cue, with its accents, colors and times" (
  subtitles: List<Meant>,
  is_30: Bool,
) {
  rate = if is_30 { 30 } else { 25 }
  var blocks = List<SampleBlock>()
  for number, meant in subtitles { blocks.extend(blocks_of(meant, u16(number), rate)) }
  conversion = convert.convert(sample_file(blocks, SampleHeader { format_code: "STL{rate}.01" }))

  kept = subtitles.filter(meant => meant.begin + meant.length > 0)
  expected = kept.sorted_by(meant => max(meant.begin, 0)).map(meant => {
    begin = expected_time(max(meant.begin, 0), rate)
    end = expected_time(meant.begin + meant.length, rate)
    "{begin} --> {end}\n{expected_text(meant.items)}"
  })

  output = webvtt.write(conversion.captions)
  cues = output.trim_end().split_text("\n\n").filter(part => part.contains(" --> "))
  expect cues.join("\n\n") == expected.join("\n\n")
  expect conversion.drop_count() == subtitles.size - kept.size
}
