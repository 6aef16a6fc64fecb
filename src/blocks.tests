import random
import ./samples { SampleBlock, coded }

fn parsed(sample: SampleBlock) -> Block {
  parse(sample.bytes()[..16 + sample.text.size]) else panic("a sample has its fields")
}

fn piece(number: u16, extension: u8, text: Str, second: u8 = 1) -> Block {
  parsed(SampleBlock { number, extension, text: coded(text), time_in: [10, 0, second, 0] })
}

fn texts(blocks: [Block]) -> List<Text> {
  assemble(blocks).map(subtitle => subtitle.text().utf8_lossy())
}

test "reads a block's fields" {
  sample = SampleBlock {
    text: coded("Hi"),
    group: 3,
    number: 0x0102,
    time_in: [1, 2, 3, 4],
    time_out: [5, 6, 7, 8],
    comment: 1,
  }

  block = parsed(sample)
  expect block.id == Id { group: 3, number: 258, is_comment: true }
  expect "{block.time_in} {block.time_out}" == "01:02:03:04 05:06:07:08"
  expect block.text == coded("Hi")
  expect parse(sample.bytes()[..15]) is none
}

test "an extension number says what a block holds" {
  expect piece(1, each(0, 0xef, 0xff), "").kind() == :text
  expect piece(1, each(0xf0, 0xfd), "").kind() == :reserved
  expect piece(1, 0xfe, "").kind() == :user_data
}

test "a subtitle's blocks come together, in any order and among another's" (seed: u64) {
  var blocks = [
    piece(1, 0, "a"),
    piece(1, 1, "b"),
    piece(1, 0xff, "c"),
    piece(2, 0, "x"),
    piece(2, 0xff, "y"),
  ]
  var rng = random.new(seed)
  rng.shuffle(edit blocks)
  expect texts(blocks).sorted() == ["abc", "xy"]
  expect assemble(blocks).all(subtitle => subtitle.is_complete() and subtitle.agrees_on_times())
}

test "subtitles that reuse a number stay apart" {
  blocks = [piece(0, 0xff, "a"), piece(0, 0xff, "b"), piece(0, 0, "c", 5), piece(0, 0xff, "d", 5)]
  expect texts(blocks) == ["a", "b", "cd"]
}

test "a long subtitle keeps its first block, after another with the same number and times" {
  blocks = [piece(0, 0xff, "EXIT"), piece(0, 0, "This way, "), piece(0, 0xff, "please")]
  expect texts(blocks) == ["EXIT", "This way, please"]
}

type BlockCount = u8 where 1 <= it <= 4

test "whole subtitles stay apart, however their numbers repeat" (plan: List<(Bool, BlockCount)>) {
  var blocks = List<Block>(), expected = List<Text>()
  for second, (is_odd, count) in plan.first_items(60) {
    for index in 0..count {
      extension = if index == count - 1 { 0xff } else { u8(index) }
      blocks.push(piece(if is_odd { 1 } else { 0 }, extension, "{second}.{index} ", u8(second)))
    }

    expected.push(List.filled_by(count, index => "{second}.{index} ").join(""))
  }

  expect texts(blocks) == expected
}

fn whole(number: u16, count: BlockCount, text: Str, second: u8) -> List<Block> {
  List.filled_by(count, index => {
    piece(number, if index == count - 1 { 0xff } else { u8(index) }, text, second)
  })
}

data Planned { is_odd: Bool, is_late: Bool, count: BlockCount }

test "whole subtitles stay apart, even with the same times and another's blocks among them" (
  plan: List<Planned>,
  is_interleaved: Bool,
) {
  var blocks = List<Block>(), expected = List<List<Block>>()
  for serial, planned in plan {
    number: u16 = if planned.is_odd { 1 } else { 0 }
    own = whole(number, planned.count, "{serial}", if planned.is_late { 5 } else { 1 })
    for block in own {
      blocks.push(block)
      if is_interleaved { blocks.push(piece(9, 0xff, "other")) }
    }

    expected.push(own)
  }

  gathered = assemble(blocks).filter(subtitle => subtitle.first().id.number != 9)
  expect gathered.map(subtitle => subtitle.blocks) == expected
}

test "if subtitles with one number and their own times get the wrong blocks, it's noticed" (
  counts: [BlockCount; 3],
  seed: u64,
) {
  meant = List.filled_by(3, second => whole(0, counts[second], "", u8(second)))
  var blocks = meant.flat_map(own => own), rng = random.new(seed)
  rng.shuffle(edit blocks)
  subtitles = assemble(blocks)
  expect subtitles.all(subtitle => meant.has(subtitle.blocks))
    == subtitles.all(subtitle => subtitle.is_complete() and subtitle.agrees_on_times())
}

test "a comment or another group doesn't continue a subtitle" {
  text = coded("x")
  other = parsed(each(SampleBlock { text, comment: 1 }, SampleBlock { text, group: 1 }))
  expect texts([piece(1, 0, "a"), other, piece(1, 0xff, "b")]) == ["ab", "x"]
}

test "a missing block and a disagreement about times are noticed" {
  expect not assemble([piece(1, 0, "a")])[0].is_complete()
  expect not assemble([piece(1, 1, "b"), piece(1, 0xff, "c")])[0].is_complete()
  expect not assemble([piece(1, 0, "a"), piece(1, 0xff, "b", 5)])[0].agrees_on_times()
}
