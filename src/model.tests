// Writes generated subtitles as a file, runs the command on it, and compares what comes out with
// what was meant. Nothing here calls the converter's own helpers.
import server/scenarios { CommandResult, run_command }
import ./main
import ./samples { SampleBlock, SampleHeader, coded, sample_file }

table Word | field: Str          | text: Str | cue_text: Str {
  plain    | "tea"               | "tea"     | "tea"
  french   | "[c2]et[c2]e"       | "été"     | "été"
  polish   | "[c7]z[c2]o[f8c2]c" | "żółć"    | "żółć"
  viet     | "Th[c3c28f]e"       | "Thế"     | "Thế"
  symbols  | "[a3a4d5]"          | "£$♪"     | "£$♪"
  markup   | "<-->&"             | "<-->&"   | "&lt;--&gt;&amp;"
  entity   | "&lt;"              | "&lt;"    | "&amp;lt;"
}

table Ink | code: u8 | class: Str {
  black   | 0        | "black"
  red     | 1        | "red"
  green   | 2        | "lime"
  yellow  | 3        | "yellow"
  blue    | 4        | "blue"
  magenta | 5        | "magenta"
  cyan    | 6        | "cyan"
  white   | 7        | "white"
}

type Control =
  | ink(Ink)
  | new_background
  | black_background
  | italics(Bool)
  | underline(Bool)
  | double_height
  | boxing

// A word keeps the look of the one before it, apart from what its controls change.
data Item { word: Word, controls: Controls, begins_row: Bool }
type Controls = List<Control> where it.size <= 3
type Items = List<Item> where 1 <= it.size <= 20
type BlockFill = Int where 1 <= it <= 112
type Frames = Int where -100 <= it <= 200_000
type Length = Int where 1 <= it <= 200

type Flaw =
  | comment
  | no_words
  | unknown_byte
  | stray_accent
  | lost_last_block
  | blocks_reversed
  | other_times_in_last_block
  | impossible_frame
  | no_length
  | times_swapped
  | user_data_inside
  | reserved_block_inside

// `begin` is in frames from the program's start, and each block gets `fill` bytes of the text.
data Meant { items: Items, fill: BlockFill, begin: Frames, length: Length, flaw: Flaw? }

fn Meant.times(self) -> (Int, Int) {
  if @flaw == :no_length { return (@begin, @begin) }
  if @flaw == :times_swapped { (@begin + @length, @begin) } else { (@begin, @begin + @length) }
}

table Rate    | fps: Int {
  pal         | 25
  ntsc        | 30
  film        | 24
  double_pal  | 50
  double_ntsc | 60
}

table Slot        | seconds: Int {
  morning         | 36_000
  midnight        | 0
  just_after      | 1
  early           | 5
  nearly_midnight | 86_398
}

type StartFrame = Int where 0 <= it <= 23
type StubSize = Int where 1 <= it <= 15

data Program {
  rate: Rate,
  slot: Slot,
  start_frame: StartFrame,
  has_user_start: Bool,
  has_past_midnight: Bool,
  is_interleaved: Bool,  // The subtitles take turns, a block at a time.
  stub: StubSize?,       // The file ends with this much of another block.
}

fn Program.start(self) -> Int { @slot.seconds * @rate.fps + @start_frame }
fn Program.day(self) -> Int { 86_400 * @rate.fps }

fn Program.time_code(self, from_start: Int) -> [u8; 4] {
  frames = (@start() + from_start).floor_mod(@day())
  seconds = frames / @rate.fps
  [u8(seconds / 3600), u8(seconds / 60 % 60), u8(seconds % 60), u8(frames % @rate.fps)]
}

fn digits(time_code: [u8], separator: Str) -> Text {
  time_code.map(part => Int(part).zero_pad(2)).join(separator)
}

fn control_code(control: Control) -> u8 {
  match control {
    :ink(ink) => ink.code
    :new_background => 0x1d
    :black_background => 0x1c
    :italics(is_on) => if is_on { 0x80 } else { 0x81 }
    :underline(is_on) => if is_on { 0x82 } else { 0x83 }
    :double_height => 0x0d
    :boxing => 0x84
  }
}

fn text_field(items: [Item]) -> List<u8> {
  var field = List<u8>()
  for item in items {
    if item.begins_row { field.push(0x8a) }
    codes = item.controls.map(control => control_code(control))
    field.extend(codes)

    // A teletext code parts two words by itself.
    if codes.all(code => code >= 0x80) { field.push(' ') }
    field.extend(coded(item.word.field))
  }

  field
}

fn Meant.field(self) -> List<u8> {
  if @flaw == :no_words { return coded("[0d01] [8a8f]") }
  if @flaw == :unknown_byte { return text_field(@items) + [0xe5] }
  if @flaw == :stray_accent { text_field(@items) + [0xc2] } else { text_field(@items) }
}

fn Meant.time_codes(self, program: Program) -> ([u8; 4], [u8; 4]) {
  var time_out = program.time_code(@times().1)
  if @flaw == :impossible_frame { time_out[3] = u8(program.rate.fps) }
  (program.time_code(@times().0), time_out)
}

fn blocks_of(meant: Meant, number: u16, program: Program) -> List<SampleBlock> {
  field = meant.field()
  (time_in, time_out) = meant.time_codes(program)
  comment = if meant.flaw == :comment { u8(1) } else { 0 }
  empty = SampleBlock { text: [], number, time_in, time_out, comment }
  var blocks = List<SampleBlock>()
  for piece in field.chunks(meant.fill) {
    blocks.push(SampleBlock { ..empty, text: piece, extension: u8(blocks.size) })
  }

  if meant.flaw == :other_times_in_last_block {
    blocks.push(SampleBlock { ..empty, time_out: [1, 2, 3, 4] })
  }

  if meant.flaw != :lost_last_block { blocks[blocks.size - 1].extension = 0xff }
  if meant.flaw == :blocks_reversed { blocks.reverse() }
  junk = SampleBlock { ..empty, text: coded("junk") }
  if meant.flaw == :user_data_inside { blocks.insert(1, SampleBlock { ..junk, extension: 0xfe }) }
  if meant.flaw == :reserved_block_inside {
    blocks.insert(1, SampleBlock { ..junk, extension: 0xf0 })
  }

  blocks
}

fn all_blocks(subtitles: [Meant], program: Program) -> List<SampleBlock> {
  var turns = List<(Int, SampleBlock)>()
  for number, meant in subtitles {
    for turn, block in blocks_of(meant, u16(number), program) { turns.push((turn, block)) }
  }

  if program.is_interleaved { turns.sort_by(each => each.0) }
  turns.map(each => each.1)
}

// With --start, the header has another time, which mustn't be used.
fn file_of(blocks: [SampleBlock], program: Program) -> List<u8> {
  start = if program.has_user_start { "09000000" } else { digits(program.time_code(0), "") }
  sample_file(blocks, SampleHeader { format_code: "STL{program.rate.fps}.01", start })
    + List.filled(program.stub else 0, u8(0))
}

fn Program.command(self) -> Text {
  var command = "in"
  if @has_user_start { command.add(" --start {digits(@time_code(0), ":")}") }
  if @has_past_midnight { command.add(" --past-midnight") }
  command
}

// Without --past-midnight, a time on another day is taken for one on the start's day.
fn Program.understood(self, from_start: Int) -> Int {
  if @has_past_midnight { return from_start }
  (@start() + from_start).floor_mod(@day()) - @start()
}

fn expected_time(frames: Int, rate: Int) -> Text {
  seconds = frames / rate
  clock = "{(seconds / 3600).zero_pad(2)}:{(seconds / 60 % 60).zero_pad(2)}"
  "{clock}:{(F64(frames % (60 * rate)) / F64(rate)).to_fixed(3).pad_start(6, '0')}"
}

data Look {
  ink: Ink = :white,
  paper: Ink = :black,
  is_italic: Bool = false,
  is_underlined: Bool = false,
}

data Placed { row: Int, look: Look, text: Text, cue_text: Text }

fn place(meant: Meant) -> List<Placed> {
  if meant.flaw == :no_words { return [] }
  var words = List<Placed>(), row = 0, look = Look {}
  for item in meant.items {
    if item.begins_row {
      row += 1
      look = Look { ..look, ink: :white, paper: :black }
    }

    for control in item.controls {
      match control {
        :ink(ink) => look.ink = ink
        :new_background => look.paper = look.ink
        :black_background => look.paper = :black
        :italics(is_on) => look.is_italic = is_on
        :underline(is_on) => look.is_underlined = is_on
        :double_height | :boxing => {}
      }
    }

    words.push(Placed { row, look, text: item.word.text, cue_text: item.word.cue_text })
  }

  if meant.flaw is some(:unknown_byte | :stray_accent) {
    mark = if meant.flaw == :unknown_byte { "\u{fffd}" } else { "´" }
    words[words.size - 1].text.add(mark)
    words[words.size - 1].cue_text.add(mark)
  }

  words
}

// Each class that a look needs, with the rule that defines it.
fn Look.classes(self) -> List<(Text, Text)> {
  is_dark = @ink is :black | :blue
  paper = if @paper != @ink { @paper } else if is_dark { Ink.white } else { Ink.black }
  var classes = List<(Text, Text)>()
  if @ink != :white { classes.push((@ink.class, "color: {@ink.class}")) }
  if paper != :black {
    classes.push(("bg_{paper.class}", "background-color: {paper.class}"))
  }

  classes
}

fn expected_run(run: [Placed]) -> Text {
  look = run[0].look
  var text = run.map(placed => placed.cue_text).join(" ")
  if look.is_underlined { text = "<u>{text}</u>" }
  if look.is_italic { text = "<i>{text}</i>" }
  names = look.classes().map(class => class.0)
  if names.is_empty() { text } else { "<c.{names.join(".")}>{text}</c>" }
}

fn Meant.begin_in(self, program: Program) -> Int { max(program.understood(@times().0), 0) }

fn expected_cue(meant: Meant, program: Program) -> Text {
  begin = expected_time(meant.begin_in(program), program.rate.fps)
  end = expected_time(program.understood(meant.times().1), program.rate.fps)
  words = place(meant)
  lines = words.chunks_by(word => word.row).map(line => {
    line.chunks_by(word => word.look).map(run => expected_run(run)).join(" ")
  })

  "\n{begin} --> {end}\n{lines.join("\n")}\n"
}

fn expected_file(kept: [Meant], program: Program) -> Text {
  var classes = kept.flat_map(meant => place(meant)).flat_map(word => word.look.classes())
  classes.sort()
  classes.dedup()
  rules = classes.map(((name, rule)) => "::cue(.{name}) \{ {rule}; }\n").join("")
  cues = kept.sorted_by(meant => meant.begin_in(program)).map(meant => expected_cue(meant, program))
  "WEBVTT\n{if rules.is_empty() { "" } else { "\nSTYLE\n" }}{rules}{cues.join("")}"
}

const early = "dropped, as it ends before the program starts"

fn expected_drop(meant: Meant, program: Program) -> Str? {
  if meant.flaw == :comment {
    return "dropped, as it's a comment that wasn't for broadcast"
  }

  if meant.flaw == :no_words { return "dropped, as it has no text" }
  if meant.flaw == :impossible_frame { return "dropped, as it has an impossible time code" }
  begin = program.understood(meant.times().0)
  end = program.understood(meant.times().1)
  if begin > end or (begin == end and end > 0) {
    return "dropped, as it doesn't end after it begins"
  }

  if end <= 0 { early } else { none }
}

fn expected_damage(meant: Meant) -> Str? {
  match try meant.flaw {
    :lost_last_block => "may be missing a block"
    :other_times_in_last_block => "has blocks with different times, so the first one's are used"
    :stray_accent => "has an accent with no letter after it"
    :unknown_byte => "has bytes that aren't in the Latin table, shown as \u{fffd}"
    else => none
  }
}

// What the command should say, and whether any of it calls for exit code 1.
data Report { lines: List<Text> = [], needs_review: Bool = false }

fn Report.say(edit self, line: Str, needs_review: Bool) {
  @lines.push("in: {line}\n")
  if needs_review { @needs_review = true }
}

fn Report.tell_of(edit self, meant: Meant, number: Int, program: Program) {
  (time_in, time_out) = meant.time_codes(program)
  subject = "subtitle {number} ({digits(time_in, ":")} to {digits(time_out, ":")})"
  words = place(meant)
  text = words.chunks_by(word => word.row).map(row => row.map(word => word.text).join(" "))
  quote = "\"{text.join(" / ")}\""

  if expected_damage(meant) is some(damage) { @say("{subject} {damage}: {quote}", true) }
  if expected_drop(meant, program) is some(drop) {
    @say(
      "{subject} {drop}: {quote}",
      drop != early and meant.flaw is not some(:comment | :no_words),
    )
  } else if program.understood(meant.times().0) < 0 {
    @say("{subject} shortened, as it begins before the program starts: {quote}", false)
  }
}

fn expected_report(subtitles: [Meant], blocks: [SampleBlock], program: Program) -> Report {
  var report = Report {}
  for index, block in blocks {
    skipped = "block {index + 1} skipped, as"
    if block.extension == 0xfe {
      report.say("{skipped} it holds user data and not text", false)
    }

    if block.extension == 0xf0 {
      report.say("{skipped} its extension number is reserved", true)
    }
  }

  if program.stub is some(size) {
    report.say("block {blocks.size + 1} is cut short, at {size} of 128 bytes", true)
  }

  for number, meant in subtitles { report.tell_of(meant, number, program) }
  drops = subtitles.filter_map(meant => expected_drop(meant, program))
  if drops.size == subtitles.size and drops.has(early) {
    report.say("no subtitle falls in the program; if its start is wrong, set it with --start", true)
  }

  if not report.lines.is_empty() {
    kept = (subtitles.size - drops.size).with_noun("caption", "captions")
    dropped = drops.size.with_noun("subtitle", "subtitles")
    start = digits(program.time_code(0), ":")
    report.say("{kept}, {dropped} dropped (start {start}, {program.rate.fps} fps)", false)
  }

  report
}

fn check(subtitles: [Meant], program: Program) {
  blocks = all_blocks(subtitles, program)
  kept = subtitles.filter(meant => expected_drop(meant, program) is none)
  report = expected_report(subtitles, blocks, program)
  scenarios.run(main.main, autostart: false, files: [("in", file_of(blocks, program))], () => {
    expect run_command(program.command()) == CommandResult {
      exit_code: if report.needs_review { 1 } else { 0 },
      stdout: expected_file(kept, program),
      stderr: report.lines.join(""),
    }
  })
}

test "each sound subtitle is one cue, with its accents, styles and times" (
  subtitles: List<Meant>,
  program: Program,
) with scenarios {
  check(subtitles.map(meant => Meant { ..meant, flaw: none }), Program { ..program, stub: none })
}

test "each flaw is reported, and harms no other subtitle" (subtitles: List<Meant>, program: Program)
    with scenarios {
  check(subtitles, program)
}
