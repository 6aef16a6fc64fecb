// Turns the bytes of an EBU STL file into captions, and notices about what was changed or left out.
import ./account
import ./blocks { Block, Subtitle }
import ./header { Header }
import ./layout { Grid }
import ./report { Notice, Remark }
import ./screen
import ./teletext { Decoded, Row }
import ./timecode { Interval, Timecode, Timeline }
import ./webvtt { Caption }

pub data Conversion {
  timeline: Timeline,
  grid: Grid,
  captions: List<Caption> = [],
  notices: List<Notice> = [],
}

// A guess at the start could put every caption ten hours out, so none is made.
pub table BadStart | message: Str {
  in_header        | "its header has no valid program start, so give one with --start"
  from_user        | "--start isn't a time that exists at this file's frame rate"
}

pub fn convert(file: [u8], start: Timecode? = none, is_past_midnight: Bool = false) -> Conversion {
  claim never panics
  claim terminates

  // The start is the user's if there is one, and otherwise the header's. The rate is the header's.
  claim if succeeds {
    result.timeline.start == (start else header.parse(file).start)
      and result.timeline.rate == header.parse(file).rate
      and result.timeline.is_past_midnight == is_past_midnight
  }

  // Once the header and the start are accepted, nothing in the blocks can stop the conversion.
  claim if header.parse(file) returns head {
    succeeds == ((start else head.start) is some(time) and time.exists_at(head.rate))
  }

  // Each subtitle in the file gives its own caption, or else a notice that it was dropped.
  claim if succeeds {
    subtitles = blocks.assemble(read_body(file[1024..], header.parse(file)).text_blocks)
    account.has_captions(result.captions, subtitles, result.timeline)
      and account.has_drops(account.drops(result.notices), subtitles, result.timeline)
  }

  // A subtitle that's damaged or shortened is reported too.
  claim if succeeds {
    every subtitle in blocks.assemble(read_body(file[1024..], header.parse(file)).text_blocks) {
      account.has_remarks(result.notices, subtitle, result.timeline)
    }
  }

  // No part of a subtitle is passed off as the whole, whether it's kept or dropped.
  claim if succeeds {
    every subtitle in blocks.assemble(read_body(file[1024..], header.parse(file)).text_blocks) {
      subtitle.is_complete() or result.notices.any(notice => notice.needs_review())
    }
  }

  // What's noticed about the blocks is passed on.
  claim if succeeds {
    every notice in read_body(file[1024..], header.parse(file)).notices {
      result.notices.has(notice)
    }
  }

  head = header.parse(file)
  timeline = Timeline { rate: head.rate, start: choose_start(head, start), is_past_midnight }
  var conversion = Conversion { timeline, grid: head.grid }
  if head.disowns_times { conversion.notices.push(:disowned_times) }

  body = read_body(file[header.size..], head)
  conversion.notices.extend(body.notices)
  conversion.add_all(blocks.assemble(body.text_blocks))

  if conversion.captions.is_empty()
      and conversion.notices.any(notice => notice is :subtitle(:before_start, _, _)) {
    conversion.notices.push(:all_before_start)
  }

  conversion
}

fn choose_start(head: Header, override: Timecode?) -> Timecode {
  start = (override else head.start) else fail BadStart.in_header
  if not start.exists_at(head.rate) {
    fail if override is none { BadStart.in_header } else { BadStart.from_user }
  }

  start
}

data Body { text_blocks: List<Block>, notices: List<Notice> }

spec fn pieces(body: [u8]) -> [List<u8>] { body.chunks(128).remaining() }

spec fn holds_text(piece: [u8]) -> Bool {
  piece.size >= 16 and (piece[3] < 0xf0 or piece[3] == 0xff)
}

spec fn are_read_from(text_blocks: [Block], text_pieces: [List<u8>]) -> Bool {
  text_blocks.size == text_pieces.size
    and every index, block in text_blocks { block.is_read_from(text_pieces[index]) }
}

// If the block at this position is cut short or holds no text, a notice says so.
spec fn is_explained(piece: [u8], position: Int, notices: [Notice]) -> Bool {
  (piece.size == 128 or any notice in notices { notice is :cut_short(at, _) and at == position })
    and (piece.size < 16 or holds_text(piece) or any notice in notices {
      notice is :user_data(at) | :reserved_block(at) and at == position
    })
}

// Every block in the file is read, since many tools write too low a count in the header.
fn read_body(body: [u8], head: Header) -> Body {
  // Each block of text is read, once and in order, and each other block is reported.
  claim are_read_from(result.text_blocks, pieces(body).filter(piece => holds_text(piece)))
  claim every index, piece in pieces(body) { is_explained(piece, index + 1, result.notices) }
  claim if head.block_count is some(promised) and promised > pieces(body).size {
    any notice in result.notices { notice is :missing_blocks(_, _) }
  }

  claim every notice in result.notices { notice is not :subtitle(_, _, _) }

  var text_blocks = List<Block>(), notices = List<Notice>(), position = 0
  for bytes in body.chunks(blocks.size) {
    invariant 0 <= position <= pieces(body).size and _rest.remaining() == pieces(body)[position..]

    // The text blocks so far are those of the pieces so far.
    invariant are_read_from(
      text_blocks,
      pieces(body)[..position].filter(piece => holds_text(piece)),
    )

    position += 1
    if bytes.size < blocks.size { notices.push(:cut_short(position, bytes.size)) }
    block = blocks.parse(bytes) else continue
    match block.kind() {
      :text => text_blocks.push(block)
      :user_data => notices.push(:user_data(position))
      :reserved => notices.push(:reserved_block(position))
    }
  }

  if head.block_count is some(promised) and promised > position {
    notices.push(:missing_blocks(promised, position))
  }

  Body { text_blocks, notices }
}

pub fn Conversion.drop_count(self) -> Int { @notices.count(notice => notice.is_drop()) }

fn Conversion.add_all(edit self, subtitles: [Subtitle]) {
  proved require @captions.is_empty() and account.drops(@notices).size == 0

  // Each subtitle is accounted for, by one caption or by one notice that it was dropped.
  claim @captions.size + @drop_count() == old @captions.size + old @drop_count() + subtitles.size
  claim account.has_captions(@captions, subtitles, @timeline)
  claim account.has_drops(account.drops(@notices), subtitles, @timeline)
  claim every subtitle in subtitles { account.has_remarks(@notices, subtitle, @timeline) }
  claim (old @notices).is_prefix_of(@notices)

  for at, subtitle in subtitles {
    invariant account.has_captions(@captions, subtitles[..at], @timeline)

    @add(subtitle)
  }
}

fn Conversion.add(edit self, subtitle: Subtitle) {
  claim @captions.size + @drop_count() == old @captions.size + old @drop_count() + 1
  spec reason = account.reason_to_drop(subtitle, old @timeline)
  claim if reason is none {
    @captions.last() is some(caption)
      and @captions == old @captions + [caption]
      and account.is_caption_of(caption, subtitle, @timeline)
      and account.drops(@notices) == account.drops(old @notices)
  } else {
    @captions == old @captions
      and @notices.last() is some(notice)
      and account.drops(@notices) == account.drops(old @notices) + [notice]
      and account.tells(notice, reason, subtitle)
  }

  claim account.has_remarks(@notices, subtitle, @timeline)
  claim (old @notices).is_prefix_of(@notices)

  first = subtitle.first()
  decoded = teletext.decode(subtitle.text())
  prove decoded.rows.is_empty() == (account.words(subtitle).size == 0)

  // A comment's text may be in any encoding. But if it lacks a block, that may be in a caption.
  if first.id.is_comment {
    if not subtitle.is_complete() { @tell(:incomplete, subtitle, decoded) }
    return @tell(:comment, subtitle, decoded)
  }

  prove every remark: Remark {
    find_damage(subtitle, decoded).has(remark) == account.has_damage(remark, subtitle)
  }

  @tell_of_damage(subtitle, decoded)
  if decoded.rows.is_empty() { return @tell(:no_text, subtitle, decoded) }
  match @timeline.timing(first.time_in, first.time_out) {
    :whole(shown) => @captions.push(@caption(first, shown, decoded.rows))
    :clipped(shown) => {
      @captions.push(@caption(first, shown, decoded.rows))
      @tell(:clipped, subtitle, decoded)
    }
    :before_start => @tell(:before_start, subtitle, decoded)
    :no_such_time => @tell(:no_such_time, subtitle, decoded)
    :no_duration => @tell(:no_duration, subtitle, decoded)
  }
}

fn Conversion.tell(edit self, remark: Remark, subtitle: Subtitle, decoded: Decoded) {
  proved require screen.cells(decoded.rows) == account.words(subtitle)
  claim @notices.last() is some(notice)
    and @notices == old @notices + [notice]
    and account.tells(notice, remark, subtitle)
  claim account.drops(@notices)
    == account.drops(old @notices) + if remark.is_drop { [@notices[@notices.size - 1]] } else { [] }
  claim @drop_count() == old @drop_count() + if remark.is_drop { 1 } else { 0 }

  @notices.push(:subtitle(remark, subtitle.first(), decoded.plain_text()))
}

fn Conversion.tell_of_damage(edit self, subtitle: Subtitle, decoded: Decoded) {
  proved require screen.cells(decoded.rows) == account.words(subtitle)
  claim every remark in find_damage(subtitle, decoded) {
    any notice in @notices { account.tells(notice, remark, subtitle) }
  }

  claim (old @notices).is_prefix_of(@notices)
  claim account.drops(@notices) == account.drops(old @notices)
  claim @drop_count() == old @drop_count()

  for remark in find_damage(subtitle, decoded) { @tell(remark, subtitle, decoded) }
}

fn Conversion.caption(self, first: Block, shown: Interval, rows: [Row]) -> Caption {
  top_percent = layout.top_percent(@grid, first.row, rows.size)
  Caption { shown, rows, top_percent, alignment: first.alignment }
}

fn find_damage(subtitle: Subtitle, decoded: Decoded) -> List<Remark> {
  claim every remark in result { not remark.is_drop }

  var remarks = List<Remark>()
  if not subtitle.is_complete() { remarks.push(:incomplete) }
  if not subtitle.agrees_on_times() { remarks.push(:mixed_times) }
  if decoded.has_stray_accent { remarks.push(:stray_accent) }
  if decoded.has_unknown_bytes { remarks.push(:unknown_bytes) }
  remarks
}
