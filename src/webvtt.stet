// Writes captions as a WebVTT file.
import ./layout { Alignment }
import ./syntax
import ./teletext { Color, Row, Span, Style }
import ./timecode { Interval }

pub data Caption { shown: Interval, rows: List<Row>, top_percent: Int?, alignment: Alignment }

// WebVTT's own names for teletext's colors. Each is a CSS color too.
table class_name(color: Color) -> Str {
  :black   => "black"
  :red     => "red"
  :green   => "lime"
  :yellow  => "yellow"
  :blue    => "blue"
  :magenta => "magenta"
  :cyan    => "cyan"
  :white   => "white"
}

// Text at either side keeps a margin, as it did on a television.
table alignment_settings(alignment: Alignment) -> Str {
  :left   => " position:10% align:left"
  :center => ""
  :right  => " position:90% align:right"
}

pub fn write(captions: [Caption]) -> Text {
  claim never panics
  claim terminates

  // After the heading, the file is each caption's cue, once and in order, and nothing else.
  claim result == "WEBVTT\n" + style_sheet(captions) + syntax.cues(in_order(captions))

  var file = "WEBVTT\n" + style_sheet(captions)
  spec heading = file.bytes
  sorted = in_order(captions)
  for at, caption in sorted {
    invariant file == heading + syntax.cues(sorted[..at])

    add_cue(edit file, caption)
  }

  file
}

// WebVTT needs its cues in the order in which they begin.
fn in_order(captions: [Caption]) -> List<Caption> {
  claim is_permutation(result, captions)
  claim every index in 1..result.size {
    result[index - 1].shown.begin_ms <= result[index].shown.begin_ms
  }

  captions.sorted_by(each => each.shown.begin_ms)
}

fn add_cue(edit file: Text, caption: Caption) {
  claim file == (old file).bytes + syntax.cue(caption)

  file.add("\n{timestamp(caption.shown.begin_ms)} --> {timestamp(caption.shown.end_ms)}")
  if caption.top_percent is some(top) { file.add(" line:{top}%") }
  file.add("{alignment_settings(caption.alignment)}\n")
  spec start = file.bytes
  prove start == (old file).bytes + "\n" + syntax.timing_line(caption) + "\n"
  for at, row in caption.rows {
    invariant file == start + syntax.lines(caption.rows[..at])

    add_line(edit file, row)
  }
}

fn add_line(edit file: Text, row: Row) {
  claim file == (old file).bytes + syntax.line(row) + "\n"

  for span in row { file.add(marked_up(span)) }
  file.add("\n")
}

fn timestamp(ms: Int) -> Text {
  claim if ms >= 0 { result == syntax.clock(ms) }

  clock = [ms / 3_600_000, ms / 60_000 % 60, ms / 1000 % 60].map(part => part.zero_pad(2)).join(":")
  "{clock}.{(ms % 1000).zero_pad(3)}"
}

// Not every player has the color classes built in, so the file defines the ones that it uses.
fn style_sheet(captions: [Caption]) -> Text {
  var used = Set<Text>()
  for caption in captions {
    for row in caption.rows {
      for span in row { used.extend(classes(span.style)) }
    }
  }

  if used.is_empty() { return "" }
  var sheet = "\nSTYLE\n"
  for name in used.keys().sorted() {
    rule = if name.strip_prefix("bg_") is some(color) {
      "background-color: {color}"
    } else {
      "color: {name}"
    }

    sheet.add("::cue(.{name}) \{ {rule}; }\n")
  }

  sheet
}

// White on black is left to the player, so that a viewer's own settings apply.
fn classes(style: Style) -> List<Text> {
  var names = List<Text>()
  if style.color != :white { names.push(class_name(style.color)) }
  background = readable_background(style)
  if background != :black { names.push("bg_{class_name(background)}") }
  names
}

pub fn readable_background(style: Style) -> Color {
  // No word is hidden by a background of its own color, and any other background is kept.
  claim result != style.color
  claim if style.background != style.color { result == style.background }

  if style.background != style.color { return style.background }
  if style.color == :black or style.color == :blue { :white } else { :black }
}

fn marked_up(span: Span) -> Text {
  claim result == syntax.styled(span)

  var text = escape(span.text)
  if span.style.is_underlined { text = "<u>{text}</u>" }
  if span.style.is_italic { text = "<i>{text}</i>" }
  names = classes(span.style)
  if names.is_empty() { text } else { "<c.{names.join(".")}>{text}</c>" }
}

fn escape(text: Str) -> Text {
  claim result == syntax.escaped(text)

  // A subtitle's words can't open a tag, or hold the arrow that would begin another cue.
  claim every byte in result.bytes { byte != '<' and byte != '>' }

  var escaped = ""
  for character in text.chars {
    invariant escaped.bytes + syntax.escaped(_rest) == syntax.escaped(text)

    match character {
      '&' => escaped.add("&amp;")
      '<' => escaped.add("&lt;")
      '>' => escaped.add("&gt;")
      else => escaped.push_char(character)
    }
  }

  escaped
}
