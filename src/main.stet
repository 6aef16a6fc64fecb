// stl2vtt FILE [-o OUT] [--start HH:MM:SS:FF] [--past-midnight]
must only panic explicitly

import cli
import io
import printf
import ./convert { Conversion }
import ./header
import ./timecode { Timecode }
import ./webvtt

const program = "stl2vtt"

// Converts an EBU Tech 3264 (STL) subtitle file to WebVTT, and reports what it drops.
data Options {
  file: cli.File,       // the subtitle file
  out: cli.File?,       // where to save the captions, in place of standard output
  start: Timecode?,     // the time code at which the program starts, in place of the header's
  past_midnight: Bool,  // count times over 12 hours before the start as the next day's
}

Options is cli.Cli {
  file as "FILE", out as "-o --out OUT", start as "--start HH:MM:SS:FF"
}

table Exit     | code: u8 {
  converted    | 0
  needs_review | 1
  refused      | 2
  output_lost  | 3
}

fn main() -> u8 {
  options = cli.read<Options>(program) catch e { return cli.report(e) }
  run(options).code
}

fn run(options: Options) -> Exit {
  name = options.file.text()
  file = io.read(options.file.path()) catch e { return stop(:refused, "{e.unquoted()}") }
  if options.out is some(out) {
    is_input = io.is_same_file(options.file.path(), out.path()) catch e { return lose_output(e) }
    if is_input { return stop(:refused, "{name}: --out would overwrite it") }
  }

  conversion = convert.convert(file, options.start, options.past_midnight) catch e {
    return match e {
      header.Refusal(refusal) => stop(:refused, "{name}: {refusal.message}")
      convert.BadStart(bad_start) => stop(:refused, "{name}: {bad_start.message}")
    }
  }

  // The report comes first, since a reader that closes the pipe ends the program.
  is_reported = print_report(name, conversion)
  io.save_or_print(options.out?.path(), add => add(webvtt.write(conversion.captions))) catch e {
    return lose_output(e)
  }

  if not is_reported { return :output_lost }
  if conversion.notices.any(notice => notice.needs_review()) { :needs_review } else { :converted }
}

// Returns whether all of the report was written.
fn print_report(name: Str, conversion: Conversion) -> Bool {
  if conversion.notices.is_empty() { return true }
  for notice in conversion.notices {
    if not print_line(name, notice.message()) { return false }
  }

  kept = conversion.captions.size.with_noun("caption", "captions")
  dropped = conversion.drop_count().with_noun("subtitle", "subtitles")
  timeline = conversion.timeline
  print_line(name, "{kept}, {dropped} dropped (start {timeline.start}, {timeline.rate} fps)")
}

// Each line names the file, so that the reports of a whole archive can share one log.
// `io.print_error` wouldn't do, since it ignores a write that fails.
fn print_line(name: Str, message: Str) -> Bool {
  line = printf.replace_control_chars("{name}: {message}")
  Stderr.write("{line}\n") is :done
}

fn lose_output(error: io.Error) -> Exit {
  stop(:output_lost, "couldn't write the captions: {error.unquoted()}")
}

fn stop(exit: Exit, message: Str) -> Exit {
  io.print_error("{program}: {message}")
  exit
}
