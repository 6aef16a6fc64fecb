// Builds EBU STL files for tests. The offsets are from the format, and not from the code.

pub data SampleHeader {
  format_code: Str = "STL25.01",
  display: Str = "1",
  alphabet: Str = "00",
  block_count: Str = "",
  max_rows: Str = "23",
  time_status: Str = "1",
  start: Str = "10000000",
}

pub fn SampleHeader.bytes(self) -> List<u8> {
  var bytes = List.filled(1024, u8(' '))
  write_at(edit bytes, 0, "850")
  write_at(edit bytes, 3, @format_code)
  write_at(edit bytes, 11, @display)
  write_at(edit bytes, 12, @alphabet)
  write_at(edit bytes, 238, @block_count)
  write_at(edit bytes, 253, @max_rows)
  write_at(edit bytes, 255, @time_status)
  write_at(edit bytes, 256, @start)
  bytes
}

fn write_at(edit bytes: List<u8>, offset: Int, field: [u8]) {
  for index, byte in field { bytes[offset + index] = byte }
}
