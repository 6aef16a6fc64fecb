# stl2vtt

Converts an EBU Tech 3264 broadcast subtitle file (`.stl`) to WebVTT. It keeps long subtitles,
accents, colors, italics, underlining and position, and measures times from the program's start.

    stet release -o out/stl2vtt                        # builds it
    out/stl2vtt examples/demo.stl                      # prints the captions
    out/stl2vtt examples/demo.stl -o tmp/demo.vtt      # saves them, all or nothing
    out/stl2vtt examples/demo.stl --start 09:59:30:00  # overrides the header's program start

If a file's time codes run through 00:00:00:00, before the start or after it, add `--past-midnight`.
Each time then counts as being on the day that puts it within twelve hours of the start, so the
option doesn't suit a program that's longer than that.

Each subtitle that's dropped, shortened or damaged is reported on standard error, with its text:

    examples/demo.stl: subtitle 0 (00:00:00:00 to 00:00:00:08) dropped, as it ends before the program starts: "DEMO 1/1"
    examples/demo.stl: 2 captions, 1 subtitle dropped (start 10:00:00:00, 25 fps)

| Exit code | Meaning |
|-|-|
| 0 | Converted. Comments, empty subtitles and those before the start may have been dropped. |
| 1 | Converted, but read the report: the file is damaged, or the start leaves it with no captions. |
| 2 | Nothing was converted: a wrong option, or a file that can't be read or isn't supported. |
| 3 | The captions or the report couldn't be written. |
| 141 | The captions were printed to a pipe that closed early, as with `head`. |

[NOTES.md](NOTES.md) has the rules for damaged files, styling and position.

## What's left out
- Cyrillic, Arabic, Greek and Hebrew files, which are refused.
- Drop-frame time code. The format's 25 and 30 frames a second are read, as are 24, 50 and 60.
- Flashing, double height and width, boxing and concealing. Such text is shown plainly.
- Teletext's mosaic graphics, whose codes are reported as unknown bytes, and placing text by spaces.
- The header's titles, names and language, and the contents of user data blocks.
- Joining a program that's split over several disks. Each file is converted by itself.

## What's proved, and what's tested
Each of these is proved for every input, up to the point that's named.

- **Nothing disappears silently.** Each block of the file is read or gets a notice. Each subtitle
  gives one caption with its own words and times, or one notice with the true reason why it was
  dropped and a quote of its words. One that's shortened, or has a gap in its extension numbers, no
  last block, mixed times, a stray accent or an unknown byte gets a notice too. A comment gets one
  only for a missing block. The wording of the report's lines is only tested.
- **A subtitle's blocks make one caption.** No block is lost or repeated, numbers are never mixed,
  and the text is joined in order. If a file has whole subtitles one after another, each with its
  blocks in order and agreeing on its times, each keeps exactly its own blocks, even if numbers and
  times repeat. In any file, blocks that share a group, a number and a comment flag end up together,
  if their extension numbers differ and either their times agree or the last block comes last. A
  subtitle that then has a gap or no last block calls for a review. Subtitles with one number can
  get each other's blocks if those are shuffled together. That this is noticed, where their times
  differ, is only tested.
- **Each accent is on its letter, and each color on its words.** The decoded rows are exactly what
  src/screen.stet describes, with backgrounds, italics, underlining and spaces. No word has a
  background of its own color. Which character or accent a byte stands for is only tested, against
  the GNU C library's answers, and composing the two is left to Stet's Unicode library.
- **Times are right.** They're read from the subtitle's first block, measured from the user's start
  or else the header's, and written as the nearest milliseconds at the header's frame rate. They're
  never negative, and end after they begin. Sound times are rejected only if none of the subtitle
  falls in the program, and one that begins after the start is never reported as before it. All of
  that takes each time to be on the start's day, or with `--past-midnight`, within twelve hours of
  the start. Reading the text of `--start` is only tested.
- **No text can break the WebVTT file.** After the heading and the STYLE block, the file is each
  caption's cue, once and in time order, as src/syntax.stet describes. No row is empty, or has a
  line break or an arrow, and escaped words read back as themselves. For this, each composed letter
  is checked for control codes as it's made, and would be left uncomposed if it had one. The STYLE
  block is only tested.
- **No file crashes the conversion or keeps it from ending,** short of running out of memory. A
  Latin file at 25 or 30 frames a second with a valid start is converted, whatever its blocks hold.
  Which other headers are accepted is only tested.
- **The input isn't overwritten.** No file is written but the output, and only after a check on each
  run has found that it isn't the input. That the check sees through links is only tested. It
  covers `--out`, and not a shell's `>` or `>>`.
- **Exit code 0 or 1** means that the named file was converted with the given options, and that
  writing each notice and the output succeeded. Code 0 also means that no notice calls for a review.
  Which notices do, that the cues' bytes reach the output, and that a sound run exits with 0, are
  only tested.

Positions are only tested, apart from a proof that a caption's `line` leaves room for its rows if
they can fit. The whole command's captions, report and exit code are compared with a simple model's
on generated subtitles, with every style and frame rate, `--start`, `--past-midnight` and twelve
kinds of flaw. Saving is tried with a kill, a power loss and a failing disk. The built program is
run on the largest file that a header can describe, which takes under two seconds and about 200 MB.
If every letter in such a file has its own style, it takes about 1.3 GB.

The test files were built from knowledge of the format. No broadcaster's file or video player was at
hand to try.
