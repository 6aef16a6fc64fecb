// Builds EBU STL files for tests. The offsets are from the format, and not from the code.
import codec

pub data SampleHeader {
  format_code: Str = "STL25.01",
  display: Str = "1",
  alphabet: Str = "00",
  block_count: Str = "",
  max_rows: Str = "23",
  time_status: Str = "1",
  start: Str = "10000000",
}

pub fn SampleHeader.bytes(self) -> List<u8> {
  var bytes = List.filled(1024, u8(' '))
  write_at(edit bytes, 0, "850")
  write_at(edit bytes, 3, @format_code)
  write_at(edit bytes, 11, @display)
  write_at(edit bytes, 12, @alphabet)
  write_at(edit bytes, 238, @block_count)
  write_at(edit bytes, 253, @max_rows)
  write_at(edit bytes, 255, @time_status)
  write_at(edit bytes, 256, @start)
  bytes
}

fn write_at(edit bytes: List<u8>, offset: Int, field: [u8]) {
  for index, byte in field { bytes[offset + index] = byte }
}

pub data SampleBlock {
  text: List<u8>,
  group: u8 = 0,
  number: u16 = 1,
  extension: u8 = 0xff,
  time_in: [u8; 4] = [10, 0, 1, 0],
  time_out: [u8; 4] = [10, 0, 2, 0],
  row: u8 = 0,
  justification: u8 = 2,
  comment: u8 = 0,
}

pub fn SampleBlock.bytes(self) -> List<u8> {
  var bytes = List.filled(128, u8(0x8f))
  write_at(edit bytes, 0, [@group, u8(@number % 256), u8(@number / 256), @extension, 0])
  write_at(edit bytes, 5, @time_in)
  write_at(edit bytes, 9, @time_out)
  write_at(edit bytes, 13, [@row, @justification, @comment])
  write_at(edit bytes, 16, @text)
  bytes
}

// Turns text such as "caf[c2]e" into bytes. Each pair of brackets holds bytes in hexadecimal.
pub fn coded(text: Str) -> List<u8> {
  var bytes = List<u8>()
  for piece in text.split(']') {
    (plain, hex) = piece.cut('[')
    bytes.extend(plain)
    if hex is some(digits) {
      bytes.extend(codec.from_hex(digits) else panic("not hexadecimal"))
    }
  }

  bytes
}

pub fn sample_file(blocks: [SampleBlock], head: SampleHeader = SampleHeader {}) -> List<u8> {
  head.bytes() + blocks.flat_map(block => block.bytes())
}
