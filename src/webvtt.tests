import ./samples { coded }
import ./teletext
import ./timecode { Timecode, Timeline }

// A caption that's shown for the first half of this second.
fn caption(second: u8, field: Str) -> Caption {
  start = Timecode { hours: 0, minutes: 0, seconds: 0, frames: 0 }
  time_in = Timecode { ..start, seconds: second }
  timing = Timeline { rate: 30, start }.timing(time_in, Timecode { ..time_in, frames: 15 })
  :whole(shown) = timing else panic("the times are sound")
  Caption { shown, rows: teletext.decode(coded(field)).rows, top_percent: none, alignment: :center }
}

fn cue_text(field: Str) -> Text {
  caption(0, field).rows[0].map(span => marked_up(span)).join("")
}

test timestamp {
  0          => "00:00:00.000"
  3_723_004  => "01:02:03.004"
  86_399_960 => "23:59:59.960"
}

test cue_text {
  "<b> &amp; -->" => "&lt;b&gt; &amp;amp; --&gt;"
  "a[02]b[07]c"   => "a <c.lime>b</c> c"
  "[041d038082]a" => "<c.yellow.bg_blue><i><u>a</u></i></c>"
  "[00]a"         => "<c.black.bg_white>a</c>"
  "[1d]a"         => "a"
}

expect write([]) == "WEBVTT\n"

test "cues are sorted, ties keep their order, and the colors in use are defined" {
  captions = [caption(9, "last"), caption(2, "[011d06]one[8a]two"), caption(2, "tie")]
  expect write(captions) == """
    WEBVTT

    STYLE
    ::cue(.bg_red) \{ background-color: red; }
    ::cue(.cyan) \{ color: cyan; }

    00:00:02.000 --> 00:00:02.500
    <c.cyan.bg_red>one</c>
    two

    00:00:02.000 --> 00:00:02.500
    tie

    00:00:09.000 --> 00:00:09.500
    last

    """
}
