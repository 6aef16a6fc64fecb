// These tests run the real main on a simulated machine.
import server/scenarios {
  CommandResult, check_all_or_nothing, read_file, read_file_bytes, run_command,
}
import unix { FakeStderr }
import ./samples { SampleBlock, SampleHeader, coded, sample_file }

// A line-up subtitle before the program, and then one whose blocks part an accent from its letter.
fn program_file() -> List<u8> {
  sample_file([
    SampleBlock { text: coded("Line-up"), time_in: [0, 0, 0, 0], time_out: [0, 0, 0, 8] },
    SampleBlock { text: coded("[0d030b0b]Un caf[c2]"), number: 2, extension: 0 },
    SampleBlock { text: coded("e ?[0a0a8a8a0d0b0b]Non[0a0a]"), number: 2 },
  ])
}

const captions = """
  WEBVTT

  STYLE
  ::cue(.yellow) \{ color: yellow; }

  00:00:01.000 --> 00:00:02.000
  <c.yellow>Un café ?</c>
  Non

  """

const drop_report = """
  in: subtitle 1 (00:00:00:00 to 00:00:00:08) dropped, as it ends before the program starts: "Line-up"
  in: 1 caption, 1 subtitle dropped (start 10:00:00:00, 25 fps)

  """

fn with_input(file: [u8], scene: fn()) {
  scenarios.run(main, autostart: false, files: [("in", file), ("old.vtt", "old")], scene)
}

fn refusal(message: Str) -> CommandResult {
  CommandResult { exit_code: 2, stderr: "stl2vtt: {message}\n" }
}

test "prints or saves the captions, and reports what's dropped" with scenarios {
  with_input(program_file(), () => {
    expect run_command("in") == CommandResult { stdout: captions, stderr: drop_report }
    expect run_command("in -o old.vtt") == CommandResult { stderr: drop_report }
    expect read_file("old.vtt") == captions
  })
}

test "--start replaces the header's start" with scenarios {
  with_input(program_file(), () => {
    result = run_command("in --start 00:00:00:00")
    expect result.exit_code == 0 and result.stderr == ""
    expect result.stdout.contains("\n00:00:00.000 --> 00:00:00.320\nLine-up\n")
    expect result.stdout.contains("\n10:00:01.000 --> 10:00:02.000\n")
  })
}

test "--past-midnight keeps the subtitles after midnight" with scenarios {
  with_input(program_file(), () => {
    result = run_command("in --start 23:30:00 --past-midnight")
    expect result.exit_code == 0 and result.stderr == ""
    expect result.stdout.contains("\n00:30:00.000 --> 00:30:00.320\nLine-up\n")
  })
}

test "a damaged file is converted as far as it can be, and exits with 1" with scenarios {
  with_input(program_file() + [0x1a], () => {
    result = run_command("in")
    expect result.exit_code == 1 and result.stdout == captions
    expect result.stderr.starts_with("in: block 4 is cut short, at 1 of 128 bytes\n")
  })
}

test "a refusal exits with 2, and changes no file" with scenarios {
  with_input(program_file(), () => {
    expect run_command("x -o old.vtt") == refusal("x: no such file or folder")
    expect run_command("in -o ./in") == refusal("in: --out would overwrite it")
    expect run_command("in -o old.vtt --start 10:00:00:25")
      == refusal("in: --start isn't a time that exists at this file's frame rate")
    expect run_command("old.vtt") == refusal("old.vtt: {header.Refusal.too_short.message}")
    expect run_command("in --start noon").exit_code == 2
    expect read_file("old.vtt") == "old" and read_file_bytes("in") == program_file()
  })
}

test "a refusal is one line, whatever is in the file's name" with scenarios {
  name = "a\nb\u{1b}[8m"
  scenarios.run(main, autostart: false, files: [(name, "short")], () => {
    expect run_command("'{name}'")
      == refusal("a\u{fffd}b\u{fffd}[8m: {header.Refusal.too_short.message}")
  })
}

test "output that can't be saved exits with 3" with scenarios {
  with_input(program_file(), () => {
    result = run_command("in -o missing/out.vtt")
    expect result.exit_code == 3 and result.stderr.contains("couldn't write the captions")
  })
}

test "whatever fails, the saved captions are the old ones or the new ones" with scenarios {
  with_input(program_file(), () => check_all_or_nothing("in -o old.vtt"))
}

test "a report stops at a line that can't be written, and says so" with Stderr = FakeStderr.new() {
  conversion = convert.convert(program_file())
  expect print_report("a\nb", conversion)
  expect Stderr.bytes.utf8_lossy() == drop_report.replace("in: ", "a\u{fffd}b: ")

  Stderr.fails = true
  expect not print_report("in", conversion)
}
