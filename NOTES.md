# Notes

## Open questions
- **Is `STL30.01` 30 frames a second, or 29.97?** The format says 30, so that is used. Against
  NTSC video with non-drop time code, captions would be 3.6 seconds early after an hour.
- **Is byte 0x24 a dollar sign?** The format's table has `¤` there and `$` at 0xA4, and is followed.
  A file from a tool that wrote plain ASCII will show `¤` for `$`.
- **Is a subtitle that ends exactly at the program's start dropped?** It would be on screen for no
  time, so it is dropped and reported like one that ends earlier.
- **Is a subtitle from 10:05:00:00 to 00:00:00:00 early, or damaged?** It ends before the start, but
  words that belong in the program are lost. So it's reported as damage, and the exit code is 1.
- **Should a file that seems to cross midnight exit with 1 without `--past-midnight`?** With a start
  of 23:30:00:00, the subtitles after midnight are reported as before the start, and the code is 0
  unless one spans midnight. With a start of 00:00:00:00, one at 23:59:50:00 is kept, 24 hours late.
- **Should a start that looks wrong be reported?** If the header says 00:00:00:00 and the subtitles
  begin at 10:00:00:00, every caption is ten hours late, with no report and exit code 0.
- **Should these exit with 1?** A file with no blocks or only comments, and one whose header marks
  its time codes as not meant for use, exit with 0.
- **Should a color last across rows in open subtitles?** It ends with its row, as in teletext, so a
  tool that sets it once for a subtitle gets a white second row.
- **Is a block ever padded with 0x00 or spaces?** The format pads with 0x8F, so the others are read as
  text. In a long subtitle, 0x00 turns the next block black, and a space takes a waiting accent.
- **Is a last block with other times its own subtitle?** It's joined to an unfinished one with its
  number, and reported. If the file reuses numbers and lost a block, its words show at the wrong time.

## Rules that must always hold
1. Nothing disappears silently: each subtitle becomes a caption, or the report says why it didn't.
2. The blocks of one subtitle come out as one caption, whole and in order.
3. Every accent is on the right letter, even when a block ends between the two.
4. Every color is on the right words.
5. A caption appears and disappears when its subtitle did, at the file's frame rate and measured
   from the program's start.
6. No text in a subtitle can break the WebVTT file or be taken for markup.
7. A damaged file never crashes the converter, and the input file is never overwritten.

## Other rules
Times
- A subtitle that's on screen at the program's start begins at zero, and is reported.
- A header with no valid start is refused, unless `--start` gives one.
- A header that marks its time codes as not meant for use is reported, and they're used anyway.
- Captions are sorted by when they begin. They may overlap, so each part of a cumulative ("add-on")
  subtitle is a caption with its own times and row.

Damage
- A subtitle with an impossible time code, or that doesn't end after it begins, is dropped. One that
  ends before it begins counts as damage even if that end is before the program's start.
- Blocks with the same group and number are joined even if they're apart or out of order, and the
  first one's times and position are used. A block begins a new subtitle if its extension number is
  already taken. Once the last block has been seen, it also does if the times differ, or if another
  last block with the same number and times is still to come.
- A subtitle with a missing block, or in a block that's cut short, keeps the text that it has.
- Blocks that are marked as a comment aren't joined to those that aren't. A comment with a missing
  block counts as damage, since the rest of it may have become a caption.
- A block with a reserved extension number is skipped.
- A file with fewer blocks than its header promises is reported. Any extra blocks are just read.
- An unknown byte is shown as U+FFFD, and an accent at the end of a row is shown by itself.

Text
- An accent waits for its letter across control codes. Before a space, it's the accent by itself.
- Accented letters are composed (NFC). An acute before `g` is Latvian `ģ`, and byte 0xE2 is `Đ`,
  which also stands for Icelandic `Ð`.
- A teletext control code counts as a space. Runs of spaces become one, and empty rows are removed.
- Each row begins white on black, in open subtitles too. Italics and underlining last across rows.

Report
- If the report can't be written, the captions still are, and the exit code is 3.
- A control character in the file's name is replaced, so that each notice or refusal is one line.

Styling and position
- Colors are WebVTT's standard classes, such as `<c.yellow>` and `<c.bg_blue>`, and a STYLE block
  defines those in use. Teletext's green is `lime`. White on black is left to the player.
- Text on a background of its own color gets a black or white one, so that it can be read.
- A subtitle's row becomes a `line` percentage, raised if the caption wouldn't fit. A row that's out
  of range leaves the caption at the player's default place.
- Left and right justification keep a 10% margin, and everything else is centered.
