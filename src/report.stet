// What the user is told about everything that didn't come through as it was.
import ./blocks { Block }

// Something to say about one subtitle.
pub table Remark | is_drop: Bool | is_damage: Bool | message: Str {
  before_start   | true          | false           | "dropped, as it ends before the program starts"
  comment        | true          | false           | "dropped, as it's a comment that wasn't for broadcast"
  no_text        | true          | false           | "dropped, as it has no text"
  no_such_time   | true          | true            | "dropped, as it has an impossible time code"
  no_duration    | true          | true            | "dropped, as it doesn't end after it begins"
  clipped        | false         | false           | "shortened, as it begins before the program starts"
  incomplete     | false         | true            | "may be missing a block"
  mixed_times    | false         | true            | "has blocks with different times, so the first one's are used"
  stray_accent   | false         | true            | "has an accent with no letter after it"
  unknown_bytes  | false         | true            | "has bytes that aren't in the Latin table, shown as \u{fffd}"
}

pub type Notice =
  | subtitle(remark: Remark, first: Block, text: Text)
  | user_data(position: Int)
  | reserved_block(position: Int)
  | cut_short(position: Int, size: Int)
  | missing_blocks(promised: Int, found: Int)
  | disowned_times
  | all_before_start

pub fn Notice.is_drop(self) -> Bool { self is :subtitle(remark, _, _) and remark.is_drop }

// Whether someone should look at the captions before they're published.
pub fn Notice.needs_review(self) -> Bool {
  match self {
    :subtitle(remark, _, _) => remark.is_damage
    :user_data(_) | :disowned_times => false
    :reserved_block(_) | :cut_short(_, _) | :missing_blocks(_, _) | :all_before_start => true
  }
}

pub fn Notice.message(self) -> Text {
  match self {
    :subtitle(remark, first, text) => "{identify(first)} {remark.message}: \"{text}\""
    :user_data(position) => "block {position} skipped, as it holds user data and not text"
    :reserved_block(position) => "block {position} skipped, as its extension number is reserved"
    :cut_short(position, size) => "block {position} is cut short, at {size} of {blocks.size} bytes"
    :missing_blocks(promised, found) =>
      "the header promises {promised} blocks, but the file has {found}"
    :disowned_times => "the header marks the time codes as not meant for use, so check the timing"
    :all_before_start =>
      "no subtitle falls in the program; if its start is wrong, set it with --start"
  }
}

fn identify(first: Block) -> Text {
  "subtitle {first.id.number} ({first.time_in} to {first.time_out})"
}
