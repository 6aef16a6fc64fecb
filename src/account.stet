// What a conversion owes for each subtitle, as terms for claims. None of this is built.
import ./blocks { Subtitle }
import ./report { Notice, Remark }
import ./screen { Cell }
import ./timecode { Timeline, Timing }
import ./webvtt { Caption }

// The text of all of a subtitle's blocks, in order.
pub spec fn field(subtitle: Subtitle) -> [u8] { subtitle.blocks.flat_map(block => block.text) }

pub spec fn words(subtitle: Subtitle) -> [Cell] { screen.shown(field(subtitle)) }

pub spec fn timing(subtitle: Subtitle, timeline: Timeline) -> Timing {
  timeline.timing(subtitle.blocks[0].time_in, subtitle.blocks[0].time_out)
}

pub spec fn reason_to_drop(subtitle: Subtitle, timeline: Timeline) -> Remark? {
  if subtitle.blocks[0].id.is_comment { return :comment }
  if words(subtitle).size == 0 { return :no_text }
  match timing(subtitle, timeline) {
    :whole(_) | :clipped(_) => none
    :before_start => :before_start
    :no_such_time => :no_such_time
    :no_duration => :no_duration
  }
}

// The caption has this subtitle's own words, styles and times.
pub spec fn is_caption_of(caption: Caption, subtitle: Subtitle, timeline: Timeline) -> Bool {
  screen.cells(caption.rows) == words(subtitle)
    and timing(subtitle, timeline) is :whole(shown) | :clipped(shown)
    and caption.shown == shown
}

// The notice names this subtitle, and quotes its words.
pub spec fn tells(notice: Notice, remark: Remark?, subtitle: Subtitle) -> Bool {
  notice is :subtitle(said, first, quote)
    and remark == said
    and first == subtitle.blocks[0]
    and screen.is_quoted_by(words(subtitle), quote)
}

// The captions are those of the subtitles that there's no reason to drop, once each and in order.
pub spec fn has_captions(captions: [Caption], subtitles: [Subtitle], timeline: Timeline) -> Bool {
  kept = subtitles.filter(subtitle => reason_to_drop(subtitle, timeline) is none)
  captions.size == kept.size
    and every index, caption in captions { is_caption_of(caption, kept[index], timeline) }
}

pub spec fn drops(notices: [Notice]) -> [Notice] { notices.filter(notice => notice.is_drop()) }

// Each of the other subtitles has one notice that it was dropped, with the true reason.
pub spec fn has_drops(drop_notices: [Notice], subtitles: [Subtitle], timeline: Timeline) -> Bool {
  dropped = subtitles.filter(subtitle => reason_to_drop(subtitle, timeline) is not none)
  drop_notices.size == dropped.size and every index, notice in drop_notices {
    tells(notice, reason_to_drop(dropped[index], timeline), dropped[index])
  }
}

// What has to be said of a subtitle besides a drop. A comment's missing block may be in a caption,
// or the comment may be a caption's missing block. Its other damage affects no caption.
pub spec fn calls_for(remark: Remark, subtitle: Subtitle, timeline: Timeline) -> Bool {
  if subtitle.blocks[0].id.is_comment and remark != :incomplete { return false }
  if remark == :clipped {
    return words(subtitle).size > 0 and timing(subtitle, timeline) is :clipped(_)
  }

  has_damage(remark, subtitle)
}

pub spec fn has_damage(remark: Remark, subtitle: Subtitle) -> Bool {
  match remark {
    :incomplete => not subtitle.is_complete()
    :mixed_times => any block in subtitle.blocks {
      not blocks.same_times(block, subtitle.blocks[0])
    }
    :stray_accent => screen.has_stray_accent(field(subtitle) + [screen.row_break])
    :unknown_bytes => field(subtitle).any(byte => screen.is_unknown(byte))
    else => false
  }
}

pub spec fn has_remarks(notices: [Notice], subtitle: Subtitle, timeline: Timeline) -> Bool {
  every remark: Remark {
    if calls_for(remark, subtitle, timeline) {
      any notice in notices { tells(notice, remark, subtitle) }
    }
  }
}
