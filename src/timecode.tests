fn at(text: Str) -> Timecode { Timecode.read(text) else panic("not a time code") }

fn timing(rate: FrameRate, start: Str, time_in: Str, time_out: Str) -> Timing {
  Timeline { rate, start: at(start) }.timing(at(time_in), at(time_out))
}

fn between(begin_ms: Int, end_ms: Int) -> Interval {
  require 0 <= begin_ms < end_ms

  Interval { begin_ms, end_ms }
}

test "a time code is read with or without its frames" {
  expect at("10:02:03:04") == Timecode { hours: 10, minutes: 2, seconds: 3, frames: 4 }
  expect "{at("1:02:03")}" == "01:02:03:00"
  expect Timecode.read(each("", "10:00", "1:2:3:4:5", "10:00:00.5", "-1:00:00", "256:0:0")) is none
}

test "frames are converted at the frame rate" {
  expect timing(25, "10:00:00", "10:00:01:12", "11:01:02:24") == :whole(between(1480, 3_662_960))
  expect timing(30, "10:00:00", "10:00:01:01", "10:00:01:29") == :whole(between(1033, 1967))
}

test "the start's frames count too, and a time is rounded once" {
  expect timing(30, "10:00:00:01", "10:00:00:02", "10:00:01:00") == :whole(between(33, 967))
}

test "around the program's start" {
  expect timing(25, "10:00:00", "09:59:58", "09:59:59:24") == :before_start
  expect timing(25, "10:00:00", "09:59:58", "10:00:00:00") == :before_start
  expect timing(25, "10:00:00", "09:59:58", "10:00:00:01") == :clipped(between(0, 40))
  expect timing(25, "10:00:00", "10:00:00", "10:00:00:01") == :whole(between(0, 40))
}

test "impossible times are told apart from early ones" {
  bad = each("24:00:00", "10:60:00", "10:00:60", "10:00:00:25")
  expect timing(25, "10:00:00", bad, "10:00:01") == :no_such_time
  expect timing(25, "10:00:00", "10:00:01", bad) == :no_such_time
  expect timing(25, "10:00:00", "10:00:05", each("10:00:05", "10:00:04")) == :no_duration
}

test "a subtitle that ends before it begins is damaged, even if that's before the start" {
  expect timing(25, "10:00:00", each("10:05:00", "10:00:00", "09:00:00"), "00:00:00")
    == :no_duration
  expect timing(25, "10:00:00", "00:00:00", "00:00:00") == :before_start
}

test "past midnight, times over twelve hours before the start are the next day's" {
  late = Timeline { rate: 25, start: at("23:59:00"), is_past_midnight: true }
  expect late.timing(at("23:59:59"), at("00:00:01")) == :whole(between(59_000, 61_000))
  expect late.timing(at("00:00:02"), at("00:00:03")) == :whole(between(62_000, 63_000))
  expect late.timing(at("23:58:00"), at("23:58:05")) == :before_start
  expect timing(25, "23:59:00", "00:00:02", "00:00:03") == :before_start
}

test "a program that starts at midnight has its line-up on the day before" {
  night = Timeline { rate: 25, start: at("00:00:00"), is_past_midnight: true }
  expect night.timing(at("23:59:50"), at("23:59:55")) == :before_start
  expect night.timing(at("23:59:59"), at("00:00:02")) == :clipped(between(0, 2000))
}
