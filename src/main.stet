// stl2vtt FILE [-o OUT] [--start HH:MM:SS:FF] [--past-midnight]
must only panic explicitly

import cli
import io
import printf
import ./convert { Conversion }
import ./header
import ./timecode { Timecode }
import ./webvtt

const program = "stl2vtt"

// The only file that's ever written is the one that `run` saves the captions to.
claim never uses files except [files.read, io.save_or_print]
claim never uses io.save_or_print except [run]

// Converts an EBU Tech 3264 (STL) subtitle file to WebVTT, and reports what it drops.
data Options {
  file: cli.File,       // the subtitle file
  out: cli.File?,       // where to save the captions, in place of standard output
  start: Timecode?,     // the time code at which the program starts, in place of the header's
  past_midnight: Bool,  // put each time on the day that's within 12 hours of the start
}

Options is cli.Cli {
  file as "FILE", out as "-o --out OUT", start as "--start HH:MM:SS:FF"
}

table Exit     | code: u8 {
  converted    | 0
  needs_review | 1
  refused      | 2
  output_lost  | 3
}

fn main() -> u8 {
  options = cli.read<Options>(program) catch e { return cli.report(e) }
  run(options).code
}

fn run(options: Options) -> Exit {
  claim before io.save_or_print(target, _) { target == options.out?.path() }

  // Nothing is saved until the output has been found not to be the input.
  claim before io.save_or_print(target, _) {
    if target is some(path) {
      any io.is_same_file(first, second) returned false {
        first == options.file.path() and second == path
      }
    }
  }

  // The captions that are written are the conversion's, all of them.
  claim before webvtt.write(captions) {
    last convert.convert returned conversion and captions == conversion.captions
  }

  // Exit codes 0 and 1 mean that the named file was converted as the options say, and that its
  // report and its captions were both written. Code 0 means that no notice calls for a review.
  claim if result is :converted | :needs_review {
    any convert.convert(file, start, is_past_midnight) returned conversion {
      (any io.read(path, _) returned contents { path == options.file.path() and contents == file })
        and start == options.start
        and is_past_midnight == options.past_midnight
        and print_report(_, conversion) returned true
        and io.save_or_print returned _
        and (result is :needs_review) == conversion.notices.any(notice => notice.needs_review())
    }
  }

  name = options.file.text()
  file = io.read(options.file.path()) catch e { return stop(:refused, "{e.unquoted()}") }
  if options.out is some(out) {
    is_input = io.is_same_file(options.file.path(), out.path()) catch e { return lose_output(e) }
    if is_input { return stop(:refused, "{name}: --out would overwrite it") }
  }

  conversion = convert.convert(file, options.start, options.past_midnight) catch e {
    return match e {
      header.Refusal(refusal) => stop(:refused, "{name}: {refusal.message}")
      convert.BadStart(bad_start) => stop(:refused, "{name}: {bad_start.message}")
    }
  }

  // The report comes first, since a reader that closes the pipe ends the program.
  is_reported = print_report(name, conversion)
  io.save_or_print(options.out?.path(), add => add(webvtt.write(conversion.captions))) catch e {
    return lose_output(e)
  }

  if not is_reported { return :output_lost }
  if conversion.notices.any(notice => notice.needs_review()) { :needs_review } else { :converted }
}

// Returns whether all of the report was written.
fn print_report(name: Str, conversion: Conversion) -> Bool {
  claim if result {
    every notice in conversion.notices { print_line(name, notice.message()) returned true }
  }

  if conversion.notices.is_empty() { return true }
  for notice in conversion.notices {
    if not print_line(name, notice.message()) { return false }
  }

  kept = conversion.captions.size.with_noun("caption", "captions")
  dropped = conversion.drop_count().with_noun("subtitle", "subtitles")
  timeline = conversion.timeline
  print_line(name, "{kept}, {dropped} dropped (start {timeline.start}, {timeline.rate} fps)")
}

// Each message is one line, so that the reports of a whole archive can share one log.
// `io.print_error` wouldn't do, since it ignores a write that fails.
fn print_line(name: Str, message: Str) -> Bool {
  claim result == Stderr.write returned :done

  line = printf.replace_control_chars("{name}: {message}")
  Stderr.write("{line}\n") is :done
}

fn lose_output(error: io.Error) -> Exit {
  stop(:output_lost, "couldn't write the captions: {error.unquoted()}")
}

fn stop(exit: Exit, message: Str) -> Exit {
  _ = print_line(program, message)  // If this is lost, the exit code still tells of a failure.
  exit
}
