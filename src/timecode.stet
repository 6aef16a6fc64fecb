// Time codes, and where they fall in the program.

// The format defines 25 and 30 frames a second. Later tools also write the others.
pub type FrameRate = Int where it == 24 or it == 25 or it == 30 or it == 50 or it == 60

// A time as it was written, which in a damaged file may not exist.
pub data Timecode { hours: u8, minutes: u8, seconds: u8, frames: u8 }

pub Timecode is Shown {
  fn text(self) -> Text {
    [@hours, @minutes, @seconds, @frames].map(part => Int(part).zero_pad(2)).join(":")
  }
}

// Reads HH:MM:SS:FF, or HH:MM:SS for the first frame of that second.
pub Timecode is FromText {
  misfit = "must be HH:MM:SS:FF, such as 10:00:00:00"

  fn read(text: Str) -> Timecode? {
    match text.bytes.split(':').list() {
      [hours, minutes, seconds] => from_digits(hours, minutes, seconds, "00")
      [hours, minutes, seconds, frames] => from_digits(hours, minutes, seconds, frames)
      else => none
    }
  }
}

pub fn from_digits(hours: [u8], minutes: [u8], seconds: [u8], frames: [u8]) -> Timecode? {
  Timecode {
    hours: try parse_part(hours),
    minutes: try parse_part(minutes),
    seconds: try parse_part(seconds),
    frames: try parse_part(frames),
  }
}

fn parse_part(digits: [u8]) -> u8? { u8.of(try digits.parse_digits(10)) }

pub fn Timecode.exists_at(self, rate: FrameRate) -> Bool {
  claim result == (@hours <= 23 and @minutes <= 59 and @seconds <= 59 and @frames < rate)

  @hours < 24 and @minutes < 60 and @seconds < 60 and @frames < rate
}

fn Timecode.frame_count(self, rate: FrameRate) -> Int {
  ((Int(@hours) * 60 + @minutes) * 60 + @seconds) * rate + @frames
}

// When a caption is on screen, in milliseconds from the program's start.
pub type Interval { pub readonly begin_ms: Int, pub readonly end_ms: Int }
  claim 0 <= @begin_ms < @end_ms

pub type Timing =
  | whole(Interval)
  | clipped(Interval)  // It was already on screen at the program's start.
  | before_start
  | no_such_time
  | no_duration

// Time codes wrap at midnight, but a note at 00:00:00:00 in an evening program looks the same as a
// subtitle after midnight, so only the user can say that a program runs past it.
pub data Timeline { rate: FrameRate, start: Timecode, is_past_midnight: Bool = false }

// How many frames after the program's start a time is. It is negative for an earlier time.
spec fn Timeline.offset(self, time: Timecode) -> Int {
  seconds = 3600 * (Int(time.hours) - @start.hours)
    + 60 * (Int(time.minutes) - @start.minutes)
    + (Int(time.seconds) - @start.seconds)
  frames = seconds * @rate + (Int(time.frames) - @start.frames)
  if not @is_past_midnight or -43_200 * @rate <= frames <= 43_200 * @rate { return frames }
  if frames < 0 { frames + 86_400 * @rate } else { frames - 86_400 * @rate }
}

// How many frames a clock that shows `from` runs for until it shows `to`.
spec fn Timeline.wait(self, from: Timecode, to: Timecode) -> Int {
  frames = to.frame_count(@rate) - from.frame_count(@rate)
  if frames < 0 { frames + 86_400 * @rate } else { frames }
}

spec fn Timeline.is_nearest_ms(self, ms: Int, time: Timecode) -> Bool {
  -@rate <= 2 * (ms * @rate - 1000 * @offset(time)) <= @rate
}

pub fn Timeline.timing(self, time_in: Timecode, time_out: Timecode) -> Timing {
  spec both_exist = time_in.exists_at(@rate) and time_out.exists_at(@rate)

  // A sound subtitle is kept exactly when some of it falls in the program.
  claim (result is :whole(_) | :clipped(_))
    == (both_exist and @offset(time_out) > max(@offset(time_in), 0))
  claim (result is :before_start) == (both_exist and @offset(time_in) <= @offset(time_out) <= 0)
  claim (result is :no_such_time) == not both_exist

  // A subtitle that begins during the program is never passed off as one from before it.
  claim if @offset(time_in) > 0 { result is not :before_start }

  // Wherever midnight falls, a subtitle that ends in the twelve hours before the start isn't shown,
  // and one of under twelve hours that ends in the twelve after it is.
  spec half_day = 43_200 * @rate
  claim if @is_past_midnight and both_exist and @start.exists_at(@rate) {
    (if @wait(time_out, @start) < half_day { result is :before_start | :no_duration })
      and (if 0 < @wait(@start, time_out) < half_day and 0 < @wait(time_in, time_out) < half_day {
        result is :whole(_) | :clipped(_)
      })
  }

  claim if result is :whole(shown) {
    @is_nearest_ms(shown.begin_ms, time_in) and @is_nearest_ms(shown.end_ms, time_out)
  }

  claim if result is :clipped(shown) {
    @offset(time_in) < 0 and shown.begin_ms == 0 and @is_nearest_ms(shown.end_ms, time_out)
  }

  if not time_in.exists_at(@rate) or not time_out.exists_at(@rate) { return :no_such_time }
  begin = @frames_to(time_in)
  end = @frames_to(time_out)
  if begin <= end <= 0 { return :before_start }
  if end <= begin { return :no_duration }
  if begin < 0 {
    return :clipped(Interval { begin_ms: 0, end_ms: @to_ms(u32(end)) })
  }

  :whole(Interval { begin_ms: @to_ms(u32(begin)), end_ms: @to_ms(u32(end)) })
}

fn Timeline.frames_to(self, time: Timecode) -> Int {
  frames = time.frame_count(@rate) - @start.frame_count(@rate)
  if not @is_past_midnight { return frames }

  // The time is on whichever day puts it nearest to the start.
  day = 24 * 60 * 60 * @rate
  if frames < -day / 2 { frames + day } else if frames > day / 2 { frames - day } else { frames }
}

// Rounding comes after the start has been subtracted, so that a time is rounded only once.
fn Timeline.to_ms(self, frames: u32) -> Int { (Int(frames) * 1000 + @rate / 2) / @rate }
