# Notes

## Open questions
- **Is `STL30.01` 30 frames a second, or 29.97?** The format says 30, so that is used. Against
  NTSC video with non-drop time code, captions would be 3.6 seconds early after an hour.
- **Is byte 0x24 a dollar sign?** The format's table has `¤` there and `$` at 0xA4, and is followed.
  A file from a tool that wrote plain ASCII will show `¤` for `$`.
- **Is a subtitle that ends exactly at the program's start dropped?** It would be on screen for no
  time, so it is dropped and reported like one that ends earlier.

## Rules that must always hold
1. Nothing disappears silently: each subtitle becomes a caption, or the report says why it didn't.
2. The blocks of one subtitle come out as one caption, whole and in order.
3. Every accent is on the right letter, even when a block ends between the two.
4. Every color is on the right words.
5. A caption appears and disappears when its subtitle did, at the file's frame rate and measured
   from the program's start.
6. No text in a subtitle can break the WebVTT file or be taken for markup.
7. A damaged file never crashes the converter, and the input file is never overwritten.
