// Text and Timing Information (TTI) blocks, and the subtitles that they make up.
import ./layout { Alignment }
import ./timecode { Timecode }

pub const size = 128
const text_offset = 16
const last_extension: u8 = 0xff

// The blocks of one subtitle share this. A comment may have the number of the subtitle it's about.
pub data Id { group: u8, number: u16, is_comment: Bool }

pub data Block {
  id: Id,
  extension: u8,
  time_in: Timecode,
  time_out: Timecode,
  row: u8,
  alignment: Alignment,
  text: List<u8>,
}

pub type Kind = text | user_data | reserved

pub fn Block.kind(self) -> Kind {
  match @extension {
    0xf0..=0xfd => :reserved
    0xfe => :user_data
    else => :text
  }
}

// The fields are where EBU Tech 3264 puts them.
pub spec fn Block.is_read_from(self, bytes: [u8]) -> Bool {
  bytes.size >= 16
    and @id.group == bytes[0]
    and @id.number == bytes[1] + 256 * bytes[2]
    and @extension == bytes[3]
    and parts(@time_in) == bytes[5..9]
    and parts(@time_out) == bytes[9..13]
    and @row == bytes[13]
    and @alignment == layout.alignment(bytes[14])
    and @id.is_comment == (bytes[15] == 1)
    and @text == bytes[16..]
}

spec fn parts(time: Timecode) -> [u8] { [time.hours, time.minutes, time.seconds, time.frames] }

// A block that's cut short keeps the text that it has. Returns none if it ends before its text.
pub fn parse(bytes: [u8]) -> Block? {
  claim if result is some(block) { block.is_read_from(bytes) } else { bytes.size < 16 }

  if bytes.size < text_offset { return none }
  Block {
    id: Id { group: bytes[0], number: try bytes.le16(1), is_comment: bytes[15] == 1 },
    extension: bytes[3],
    time_in: Timecode { hours: bytes[5], minutes: bytes[6], seconds: bytes[7], frames: bytes[8] },
    time_out: Timecode {
      hours: bytes[9],
      minutes: bytes[10],
      seconds: bytes[11],
      frames: bytes[12],
    },
    row: bytes[13],
    alignment: layout.alignment(bytes[14]),
    text: bytes[text_offset..],
  }
}

fn Block.has_times_of(self, other: Block) -> Bool {
  @time_in == other.time_in and @time_out == other.time_out
}

pub type Subtitle { pub readonly blocks: List<Block> }
  claim @blocks.size > 0
  // It never mixes two subtitle numbers. Its blocks are in order, and no two take the same place.
  claim every block in @blocks { block.id == @blocks[0].id }
  claim every later in 0..@blocks.size {
    every earlier in 0..later { @blocks[earlier].extension < @blocks[later].extension }
  }

// The block whose times and position apply to the whole subtitle.
pub fn Subtitle.first(self) -> read Block { @blocks[0] }

// The text is joined before it's decoded, since a block may end between an accent and its letter.
pub fn Subtitle.text(self) -> List<u8> { @blocks.flat_map(block => block.text) }

// Extension blocks are numbered from 0, apart from the last.
pub fn Subtitle.is_complete(self) -> Bool {
  claim result == every index, block in @blocks {
    block.extension == if index == @blocks.size - 1 { 0xff } else { index }
  }

  @has_extension(last_extension)
    and every index in 0..@blocks.size - 1 { @blocks[index].extension == index }
}

pub fn Subtitle.agrees_on_times(self) -> Bool { @blocks.all(block => block.has_times_of(@first())) }

fn Subtitle.has_extension(self, extension: u8) -> Bool {
  @blocks.any(block => block.extension == extension)
}

// Some tools reuse numbers, so once a subtitle has its last block, the number isn't enough. A late
// block needs the same times too, and no other last block to lead up to.
fn Subtitle.is_continued_by(self, block: Block, has_end_ahead: Bool) -> Bool {
  block.id == @first().id
    and not @has_extension(block.extension)
    and (not @has_extension(last_extension) or (block.has_times_of(@first()) and not has_end_ahead))
}

fn Subtitle.add(edit self, block: Block) {
  require block.id == @first().id
  proved require every each in @blocks { each.extension != block.extension }
  claim is_permutation(@blocks, old @blocks + [block])
  claim if (old self).final_block().extension < block.extension { @blocks == old @blocks + [block] }

  @blocks.push(block)
  @blocks.sort_by(each => each.extension)
}

// Only their order tells apart two subtitles that share this.
data Label { id: Id, time_in: Timecode, time_out: Timecode }

fn Block.label(self) -> Label { Label { id: @id, time_in: @time_in, time_out: @time_out } }

// Returns the furthest position at which each label has a last block.
fn find_ends(blocks: [Block]) -> Map<Label, Int> {
  claim every label, end in result {
    0 <= end < blocks.size and blocks[end].extension == 0xff and blocks[end].label() == label
  }

  claim every at, block in blocks {
    if block.extension == 0xff { result.get(block.label()) is some(end) and end >= at }
  }

  var ends = Map<Label, Int>()
  for at, block in blocks {
    if block.extension == last_extension { ends[block.label()] = at }
  }

  ends
}

// The blocks that have this id each have their own extension number, and either they all have the
// same times, or none of them follows the one that's marked as the last.
pub spec fn is_one_subtitle(blocks: [Block], id: Id) -> Bool {
  every_pair(blocks, id, (earlier, later) => earlier.extension != later.extension)
    and (every_pair(blocks, id, (earlier, later) => same_times(earlier, later))
      or every_pair(blocks, id, (earlier, _) => earlier.extension != 0xff))
}

spec fn every_pair(blocks: [Block], id: Id, holds: fn(Block, Block) -> Bool) -> Bool {
  every later in 0..blocks.size {
    every earlier in 0..later {
      if blocks[earlier].id == id and blocks[later].id == id {
        holds(blocks[earlier], blocks[later])
      }
    }
  }
}

pub spec fn same_times(a: Block, b: Block) -> Bool {
  a.time_in == b.time_in and a.time_out == b.time_out
}

spec fn splits_have_reasons(subtitles: [Subtitle], blocks: [Block]) -> Bool {
  every later in 0..subtitles.size {
    every earlier in 0..later {
      id = subtitles[later].blocks[0].id
      if subtitles[earlier].blocks[0].id == id
          and every between in earlier + 1..later { subtitles[between].blocks[0].id != id } {
        any block in subtitles[later].blocks { has_no_room_for(subtitles[earlier], block, blocks) }
      }
    }
  }
}

spec fn has_no_room_for(subtitle: Subtitle, block: Block, blocks: [Block]) -> Bool {
  any own in subtitle.blocks {
    own.extension == block.extension
      or (own.extension == 0xff and not same_times(block, subtitle.blocks[0]))
      or (own.extension == 0xff
        and any at, each in blocks { each == block and ends_later(blocks, at) })
  }
}

// Further on in the file is a last block with this one's id and times.
spec fn ends_later(blocks: [Block], at: Int) -> Bool {
  require 0 <= at < blocks.size

  any later in at + 1..blocks.size {
    blocks[later].extension == 0xff
      and blocks[later].id == blocks[at].id
      and same_times(blocks[later], blocks[at])
  }
}

// The file has one subtitle after another, each with its blocks together and in order.
spec fn is_in_order(blocks: [Block]) -> Bool {
  every at, block in blocks {
    block.extension == 0xff
      or (at + 1 < blocks.size
        and blocks[at + 1].id == block.id
        and same_times(blocks[at + 1], block)
        and blocks[at + 1].extension > block.extension)
  }
}

// The subtitles are these blocks, cut after each one that's marked as the last.
spec fn are_cut_from(subtitles: [Subtitle], blocks: [Block]) -> Bool {
  subtitles.flat_map(subtitle => subtitle.blocks) == blocks
    and every subtitle in subtitles { subtitle.final_block().extension == 0xff }
}

spec fn Subtitle.final_block(self) -> Block { @blocks[@blocks.size - 1] }

proof fn ordered_blocks_end(blocks: [Block], at: Int) {
  require 0 <= at < blocks.size
  claim if is_in_order(blocks) and blocks[at].extension != 0xff { ends_later(blocks, at) }
  decreases blocks.size - at

  if at + 1 < blocks.size { ordered_blocks_end(blocks, at + 1) }
}

proof fn last_one_grows(earlier: [Subtitle], later: [Subtitle], block: Block) {
  require earlier.size == later.size > 0
  require earlier[..earlier.size - 1] == later[..later.size - 1]
  require later[later.size - 1].blocks == earlier[earlier.size - 1].blocks + [block]
  claim later.flat_map(subtitle => subtitle.blocks)
    == earlier.flat_map(subtitle => subtitle.blocks) + [block]
}

// Gathers the blocks of each subtitle, even if they're apart or out of order.
pub fn assemble(blocks: [Block]) -> List<Subtitle> {
  // No block is lost or repeated.
  claim every block: Block {
    result.sum(subtitle => subtitle.blocks.count(each => each == block))
      == blocks.count(each => each == block)
  }

  // A subtitle is never split, however far apart its blocks are and in whatever order they come.
  claim every later in 0..result.size {
    every earlier in 0..later {
      if result[earlier].blocks[0].id == result[later].blocks[0].id {
        not is_one_subtitle(blocks, result[later].blocks[0].id)
      }
    }
  }

  // Subtitles that are written in order keep their own blocks, whatever their numbers and times.
  claim if is_in_order(blocks) { are_cut_from(result, blocks) }

  // Where a file reuses a number, a new subtitle begins only at a block that can't be the old
  // one's, or that comes between the old one's last block and another.
  claim splits_have_reasons(result, blocks)

  ends = find_ends(blocks)
  var subtitles = List<Subtitle>(), latest = Map<Id, Int>()
  for at, block in blocks {
    invariant splits_have_reasons(subtitles, blocks)
    invariant if is_in_order(blocks) {
      subtitles.flat_map(subtitle => subtitle.blocks) == blocks[..at]
        and (every index in 0..subtitles.size - 1 {
          subtitles[index].final_block().extension == 0xff
        })
        and (at == 0
          or (subtitles.size > 0
            and subtitles[subtitles.size - 1].final_block() == blocks[at - 1]
            and latest.get(blocks[at - 1].id) == subtitles.size - 1))
    }

    invariant every id, index in latest {
      every later in index + 1..subtitles.size { subtitles[later].blocks[0].id != id }
    }

    invariant every id, index in latest {
      0 <= index < subtitles.size and subtitles[index].blocks[0].id == id
    }

    invariant every subtitle in subtitles { latest.has(subtitle.blocks[0].id) }
    invariant every subtitle in subtitles {
      every each in subtitle.blocks { blocks[..at].has(each) }
    }

    has_end_ahead = ends.get(block.label()) is some(end) and end > at
    prove has_end_ahead == ends_later(blocks, at)
    proof ordered_blocks_end(blocks, at)
    if latest.get(block.id) is some(index)
        and subtitles[index].is_continued_by(block, has_end_ahead) {
      // In an ordered file, a block only ever goes on the end of the newest, unfinished subtitle.
      prove if is_in_order(blocks) { subtitles[index].final_block().extension != 0xff }

      spec earlier = subtitles
      subtitles[index].add(block)
      prove if is_in_order(blocks) {
        subtitles.flat_map(subtitle => subtitle.blocks) == blocks[..at] + [block]
      } by {
        last_one_grows(earlier, subtitles, block)
      }
    } else {
      latest[block.id] = subtitles.size
      subtitles.push(Subtitle { blocks: [block] })
    }
  }

  subtitles
}
