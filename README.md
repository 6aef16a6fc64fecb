# stl2vtt

Converts an EBU Tech 3264 broadcast subtitle file (`.stl`) to WebVTT. It keeps long subtitles,
accents, colors, italics, underlining and position, and measures times from the program's start.

    stet release -o out/stl2vtt                        # builds it
    out/stl2vtt examples/demo.stl                      # prints the captions
    out/stl2vtt examples/demo.stl -o tmp/demo.vtt      # saves them, all or nothing
    out/stl2vtt examples/demo.stl --start 09:59:30:00  # overrides the header's program start

If a program's time codes run through 00:00:00:00, add `--past-midnight`. Times more than twelve
hours before the start then count as the next day's.

Each subtitle that's dropped, shortened or damaged is reported on standard error, with its text:

    examples/demo.stl: subtitle 0 (00:00:00:00 to 00:00:00:08) dropped, as it ends before the program starts: "DEMO 1/1"
    examples/demo.stl: 2 captions, 1 subtitle dropped (start 10:00:00:00, 25 fps)

| Exit code | Meaning |
|-|-|
| 0 | Converted. Comments, empty subtitles and those before the start may have been dropped. |
| 1 | Converted, but read the report: the file is damaged, or no subtitle falls in the program. |
| 2 | Nothing was converted: a wrong option, or a file that can't be read or isn't supported. |
| 3 | The captions or the report couldn't be written. |

[NOTES.md](NOTES.md) has the rules for damaged files, styling and position.

## What's left out
- Cyrillic, Arabic, Greek and Hebrew files, which are refused.
- Drop-frame time code. The format's 25 and 30 frames a second are read, as are 24, 50 and 60.
- Flashing, double height and width, boxing and concealing. Such text is shown plainly.
- Teletext's mosaic graphics, whose codes are reported as unknown bytes, and placing text by spaces.
- The header's titles, names and language, and the contents of user data blocks.
- Joining a program that's split over several disks. Each file is converted by itself.

## What's proved, and what's tested
Proved, for every input:
- Gathering blocks into subtitles loses and repeats none, never mixes subtitle numbers, and puts a
  subtitle's blocks in order. That all of a subtitle's blocks end up together is only tested.
- Each subtitle gives either one caption or one notice that it was dropped. Writing those out is
  only tested.
- Given a subtitle's time codes, the frame rate and the start, its times are the nearest
  milliseconds, are never negative, and end after they begin. Sound times are rejected only if none
  of the subtitle falls in the program. The user's start wins over the header's. Reading these
  values from the file, and printing the times, are only tested.
- Escaped text has no `<` or `>`, and the background chosen for a word is never its own color.
- The converter's own code doesn't crash, short of running out of memory.

Only tested: accents (every accented letter of ISO 6937, against the GNU C library's answers), which
words get which color, positions, the WebVTT syntax, and that the input is never overwritten. Whole
conversions are compared with a simple model on generated subtitles, and the built program is run on
the largest file that a header can describe, which takes under two seconds and about 200 MB.

The test files were built from knowledge of the format. No broadcaster's file or video player was at
hand to try.
