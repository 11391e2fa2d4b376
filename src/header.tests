import codec

test "a header reads back as it was written" (header: Header) {
  expect decode(encode(header)) == header
}

// Queues that are already on disk depend on these bytes.
test "the layout stays as it is" {
  bytes = encode(Header { max_attempts: 3, end: 8192, retries: 9 })
  expect bytes.starts_with("SHRINKQ1")
  expect codec.hex(bytes[8..22]) == "0020000000000000090000000300"
}

test "other files and damaged headers are refused" {
  expect decode("") fails FormatError.not_a_queue
  expect decode("a letter that is long enough to be a header") fails FormatError.not_a_queue

  var bytes = encode(Header { max_attempts: 3 })
  bytes[each(8..26)] ^= 0x10
  expect decode(bytes) fails FormatError.damaged_header
}
