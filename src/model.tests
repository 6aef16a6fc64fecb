// Writes generated subtitles as a file, runs the command on it, and compares what comes out with
// what was meant. Nothing here calls the converter's own helpers.
import server/scenarios { run_command }
import ./main
import ./samples { SampleBlock, SampleHeader, coded, sample_file }

table Word | field: Str          | cue_text: Str {
  plain    | "tea"               | "tea"
  french   | "[c2]et[c2]e"       | "été"
  polish   | "[c7]z[c2]o[f8c2]c" | "żółć"
  viet     | "Th[c3c28f]e"       | "Thế"
  symbols  | "[a3a4d5]"          | "£$♪"
  markup   | "<-->&"             | "&lt;--&gt;&amp;"
  entity   | "&lt;"              | "&amp;lt;"
}

table Ink | code: u8 | class: Str {
  black   | 0        | "black"
  red     | 1        | "red"
  green   | 2        | "lime"
  yellow  | 3        | "yellow"
  blue    | 4        | "blue"
  magenta | 5        | "magenta"
  cyan    | 6        | "cyan"
  white   | 7        | "white"
}

type Control =
  | ink(Ink)
  | new_background
  | black_background
  | italics(Bool)
  | underline(Bool)
  | double_height
  | boxing

// A word keeps the look of the one before it, apart from what its controls change.
data Item { word: Word, controls: Controls, begins_row: Bool }
type Controls = List<Control> where it.size <= 3
type Items = List<Item> where 1 <= it.size <= 20
type BlockFill = Int where 1 <= it <= 112
type Frames = Int where -100 <= it <= 200_000
type Length = Int where 1 <= it <= 200

// `begin` is in frames from the program's start, and each block gets `fill` bytes of the text.
data Meant { items: Items, fill: BlockFill, begin: Frames, length: Length }

table Rate    | fps: Int {
  pal         | 25
  ntsc        | 30
  film        | 24
  double_pal  | 50
  double_ntsc | 60
}

table Slot        | seconds: Int {
  morning         | 36_000
  early           | 5
  nearly_midnight | 86_398
}

type StartFrame = Int where 0 <= it <= 23

data Program {
  rate: Rate,
  slot: Slot,
  start_frame: StartFrame,
  has_user_start: Bool,
  has_past_midnight: Bool,
}

fn Program.start(self) -> Int { @slot.seconds * @rate.fps + @start_frame }
fn Program.day(self) -> Int { 86_400 * @rate.fps }

fn Program.time_code(self, from_start: Int) -> [u8; 4] {
  frames = (@start() + from_start) % @day()
  seconds = frames / @rate.fps
  [u8(seconds / 3600), u8(seconds / 60 % 60), u8(seconds % 60), u8(frames % @rate.fps)]
}

fn digits(time_code: [u8], separator: Str) -> Text {
  time_code.map(part => Int(part).zero_pad(2)).join(separator)
}

fn control_code(control: Control) -> u8 {
  match control {
    :ink(ink) => ink.code
    :new_background => 0x1d
    :black_background => 0x1c
    :italics(is_on) => if is_on { 0x80 } else { 0x81 }
    :underline(is_on) => if is_on { 0x82 } else { 0x83 }
    :double_height => 0x0d
    :boxing => 0x84
  }
}

fn text_field(items: [Item]) -> List<u8> {
  var field = List<u8>()
  for item in items {
    if item.begins_row { field.push(0x8a) }
    codes = item.controls.map(control => control_code(control))
    field.extend(codes)

    // A teletext code parts two words by itself.
    if codes.all(code => code >= 0x80) { field.push(' ') }
    field.extend(coded(item.word.field))
  }

  field
}

fn blocks_of(meant: Meant, number: u16, program: Program) -> List<SampleBlock> {
  field = text_field(meant.items)
  pieces = field.chunks(meant.fill).list()
  List.filled_by(pieces.size, index => SampleBlock {
    text: pieces[index],
    number,
    extension: if index == pieces.size - 1 { 0xff } else { u8(index) },
    time_in: program.time_code(meant.begin),
    time_out: program.time_code(meant.begin + meant.length),
  })
}

// With --start, the header has another time, which mustn't be used.
fn file_of(subtitles: [Meant], program: Program) -> List<u8> {
  var blocks = List<SampleBlock>()
  for number, meant in subtitles { blocks.extend(blocks_of(meant, u16(number), program)) }
  start = if program.has_user_start { "09000000" } else { digits(program.time_code(0), "") }
  sample_file(blocks, SampleHeader { format_code: "STL{program.rate.fps}.01", start })
}

fn Program.command(self) -> Text {
  var command = "in"
  if @has_user_start { command.add(" --start {digits(@time_code(0), ":")}") }
  if @has_past_midnight { command.add(" --past-midnight") }
  command
}

// Without --past-midnight, a time after midnight is taken for one early on the same day.
fn Program.understood(self, from_start: Int) -> Int {
  is_misread = @start() + from_start >= @day() and not @has_past_midnight
  if is_misread { from_start - @day() } else { from_start }
}

fn expected_time(frames: Int, rate: Int) -> Text {
  seconds = frames / rate
  clock = "{(seconds / 3600).zero_pad(2)}:{(seconds / 60 % 60).zero_pad(2)}"
  "{clock}:{(F64(frames % (60 * rate)) / F64(rate)).to_fixed(3).pad_start(6, '0')}"
}

data Look {
  ink: Ink = :white,
  paper: Ink = :black,
  is_italic: Bool = false,
  is_underlined: Bool = false,
}

data Placed { row: Int, look: Look, word: Word }

fn place(items: [Item]) -> List<Placed> {
  var words = List<Placed>(), row = 0, look = Look {}
  for item in items {
    if item.begins_row {
      row += 1
      look = Look { ..look, ink: :white, paper: :black }
    }

    for control in item.controls {
      match control {
        :ink(ink) => look.ink = ink
        :new_background => look.paper = look.ink
        :black_background => look.paper = :black
        :italics(is_on) => look.is_italic = is_on
        :underline(is_on) => look.is_underlined = is_on
        :double_height | :boxing => {}
      }
    }

    words.push(Placed { row, look, word: item.word })
  }

  words
}

// Each class that a look needs, with the rule that defines it.
fn Look.classes(self) -> List<(Text, Text)> {
  is_dark = @ink is :black | :blue
  paper = if @paper != @ink { @paper } else if is_dark { Ink.white } else { Ink.black }
  var classes = List<(Text, Text)>()
  if @ink != :white { classes.push((@ink.class, "color: {@ink.class}")) }
  if paper != :black {
    classes.push(("bg_{paper.class}", "background-color: {paper.class}"))
  }

  classes
}

fn expected_run(run: [Placed]) -> Text {
  look = run[0].look
  var text = run.map(placed => placed.word.cue_text).join(" ")
  if look.is_underlined { text = "<u>{text}</u>" }
  if look.is_italic { text = "<i>{text}</i>" }
  names = look.classes().map(class => class.0)
  if names.is_empty() { text } else { "<c.{names.join(".")}>{text}</c>" }
}

fn expected_cue(meant: Meant, rate: Int) -> Text {
  begin = expected_time(max(meant.begin, 0), rate)
  end = expected_time(meant.begin + meant.length, rate)
  words = place(meant.items)
  lines = words.chunks_by(word => word.row).map(line => {
    line.chunks_by(word => word.look).map(run => expected_run(run)).join(" ")
  })

  "\n{begin} --> {end}\n{lines.join("\n")}\n"
}

fn expected_file(kept: [Meant], rate: Int) -> Text {
  var classes = kept.flat_map(meant => place(meant.items)).flat_map(word => word.look.classes())
  classes.sort()
  classes.dedup()
  rules = classes.map(((name, rule)) => "::cue(.{name}) \{ {rule}; }\n").join("")
  cues = kept.sorted_by(meant => max(meant.begin, 0)).map(meant => expected_cue(meant, rate))
  "WEBVTT\n{if rules.is_empty() { "" } else { "\nSTYLE\n" }}{rules}{cues.join("")}"
}

test "each subtitle is one cue, with its accents, styles and times" (
  subtitles: List<Meant>,
  program: Program,
) with scenarios {
  kept = subtitles.filter(meant => program.understood(meant.begin + meant.length) > 0)
  scenarios.run(main.main, autostart: false, files: [("in", file_of(subtitles, program))], () => {
    result = run_command(program.command())
    expect result.stdout == expected_file(kept, program.rate.fps)
    expect result.stderr.count(") dropped, as ") == subtitles.size - kept.size
  })
}
