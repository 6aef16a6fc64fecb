// Where on the picture a caption goes.

// How the file's vertical positions count rows.
pub type Grid = teletext | open(last_row: RowLimit) | unknown
pub type RowLimit = Int where 1 <= it <= 99

pub type Alignment = left | center | right

// The height of a line in a browser's default style, as a percentage of the picture's.
const line_height = 6

// A teletext page has 25 rows, and subtitles may begin on rows 1 to 23.
const teletext_rows = 25

// Returns how far down the picture a caption's top is, as a percentage. It's none if the row isn't
// on the grid, which leaves the caption at the bottom, where a player puts it by default.
pub fn top_percent(grid: Grid, row: u8, line_count: Size) -> Int? {
  // A caption that can fit in the picture does.
  claim if result is some(top) {
    top == 0 or (top > 0 and top + line_count * line_height <= 100)
  }

  wanted = match grid {
    :teletext if 1 <= row <= 23 => Int(row) * 100 / teletext_rows
    :open(last_row) if row <= last_row => Int(row) * 100 / (last_row + 1)
    else => return none
  }

  max(min(wanted, 100 - line_count * line_height), 0)
}

// Code 0 means that spaces place the text, which only works in teletext's fixed-width letters.
pub table alignment(justification_code: u8) -> Alignment {
  1 => :left
  3 => :right
  _ => :center
}

test top_percent {
  :teletext, 1, 2  => 4
  :teletext, 20, 2 => 80
  :teletext, 23, 1 => 92
  :teletext, 22, 3 => 82
  :teletext, 5, 40 => 0
  :teletext, 0, 1  => none
  :teletext, 24, 1 => none
  :open(99), 70, 2 => 70
  :open(11), 0, 1  => 0
  :open(11), 11, 1 => 91
  :open(11), 12, 1 => none
  :unknown, 5, 1   => none
}
