import codec

test "a header reads back as it was written" (header: Header) {
  expect decode(encode(header)) == header
}

// Queues that are already on disk depend on these bytes.
test "the layout stays as it is" {
  bytes = encode(Header { max_attempts: 3, end: 8192, look_backs: 9 })
  expect bytes.starts_with("SHRINKQ1")
  expect codec.hex(bytes[8..21]) == "00200000000000000900000003"
  expect encode(Header { max_attempts: 3, retry_delay: 258 })
    .starts_with(concat(["SHQ2", [u8(2), 1, 0, 0]]))
}

test "other files and damaged headers are refused" {
  expect decode("") fails FormatError.not_a_queue
  expect decode("a long letter ".repeat(9)) fails FormatError.not_a_queue

  var bytes = encode(Header { max_attempts: 3 })
  at = each(8..25)
  bytes[at] ^= 0x10
  expect decode(bytes) == Header { max_attempts: 3 }
  bytes[25 + at] ^= 0x10
  expect decode(bytes) fails FormatError.damaged_header
}

test "a write that stops partway leaves the old header or the new one" (was: Header, now: Header) {
  for written in 0..=header_size {
    found = decode(concat([encode(now)[..written], encode(was)[written..]]))
    expect found == was or found == now
  }
}

test "a header with a good checksum is refused if its values are impossible" {
  var bytes = encode(Header { max_attempts: 3 })
  (end, max_attempts) = each((u64(0), u8(3)), (u64(4097), u8(3)), (u64(4096), u8(0)))
  bytes.store_le64(8, end)
  bytes[20] = max_attempts
  bytes.store_le32(21, crc.crc32c(0, bytes[..21]))
  expect decode(concat([bytes[..25], bytes[..25]])) fails FormatError.damaged_header
}
