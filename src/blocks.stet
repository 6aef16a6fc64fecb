// Text and Timing Information (TTI) blocks, and the subtitles that they make up.
import ./layout { Alignment }
import ./timecode { Timecode }

pub const size = 128
const text_offset = 16
const last_extension: u8 = 0xff

// The blocks of one subtitle share this. A comment may have the number of the subtitle it's about.
pub data Id { group: u8, number: u16, is_comment: Bool }

pub data Block {
  id: Id,
  extension: u8,
  time_in: Timecode,
  time_out: Timecode,
  row: u8,
  alignment: Alignment,
  text: List<u8>,
}

pub type Kind = text | user_data | reserved

pub fn Block.kind(self) -> Kind {
  match @extension {
    0xf0..=0xfd => :reserved
    0xfe => :user_data
    else => :text
  }
}

// A block that's cut short keeps the text that it has. Returns none if it ends before its text.
pub fn parse(bytes: [u8]) -> Block? {
  if bytes.size < text_offset { return none }
  Block {
    id: Id { group: bytes[0], number: try bytes.le16(1), is_comment: bytes[15] == 1 },
    extension: bytes[3],
    time_in: Timecode { hours: bytes[5], minutes: bytes[6], seconds: bytes[7], frames: bytes[8] },
    time_out: Timecode {
      hours: bytes[9],
      minutes: bytes[10],
      seconds: bytes[11],
      frames: bytes[12],
    },
    row: bytes[13],
    alignment: layout.alignment(bytes[14]),
    text: bytes[text_offset..],
  }
}

fn Block.has_times_of(self, other: Block) -> Bool {
  @time_in == other.time_in and @time_out == other.time_out
}

pub type Subtitle { pub readonly blocks: List<Block> }
  claim @blocks.size > 0
  // It never mixes the blocks of two subtitles, and its own are in order.
  claim every block in @blocks { block.id == @blocks[0].id }
  claim every index in 1..@blocks.size { @blocks[index - 1].extension <= @blocks[index].extension }

// The block whose times and position apply to the whole subtitle.
pub fn Subtitle.first(self) -> read Block { @blocks[0] }

// The text is joined before it's decoded, since a block may end between an accent and its letter.
pub fn Subtitle.text(self) -> List<u8> { @blocks.flat_map(block => block.text) }

// Extension blocks are numbered from 0, apart from the last.
pub fn Subtitle.is_complete(self) -> Bool {
  @has_extension(last_extension)
    and every index in 0..@blocks.size - 1 { @blocks[index].extension == index }
}

pub fn Subtitle.agrees_on_times(self) -> Bool { @blocks.all(block => block.has_times_of(@first())) }

fn Subtitle.has_extension(self, extension: u8) -> Bool {
  @blocks.any(block => block.extension == extension)
}

// Some tools reuse numbers, so once a subtitle has its last block, the number isn't enough.
fn Subtitle.is_continued_by(self, block: Block) -> Bool {
  block.id == @first().id
    and not @has_extension(block.extension)
    and (not @has_extension(last_extension) or block.has_times_of(@first()))
}

fn Subtitle.add(edit self, block: Block) {
  require block.id == @first().id

  @blocks.push(block)
  @blocks.sort_by(each => each.extension)
}

// Gathers the blocks of each subtitle, even if they're apart or out of order.
pub fn assemble(blocks: [Block]) -> List<Subtitle> {
  // No block is lost or repeated.
  claim every block: Block {
    result.sum(subtitle => subtitle.blocks.count(each => each == block))
      == blocks.count(each => each == block)
  }

  var subtitles = List<Subtitle>(), latest = Map<Id, Int>()
  for block in blocks {
    if latest.get(block.id) is some(index) and subtitles[index].is_continued_by(block) {
      subtitles[index].add(block)
    } else {
      latest[block.id] = subtitles.size
      subtitles.push(Subtitle { blocks: [block] })
    }
  }

  subtitles
}
