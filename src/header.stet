// The header at the start of the file. No task shares its block. It's all in the first sector, so a
// power cut leaves either the old header or the new one.
//
//   magic: 8   end: 8   look_backs: 4   max_attempts: 1   CRC of those: 4
//
// A queue with a retry delay has a magic of 4 bytes, and the delay in the other 4. So it's refused
// by earlier builds, which wouldn't wait.
//
// It's stored twice in a row, so a write that stops partway spoils only one of the copies.
import crc
import ./cell { cell_size }
import ./schedule { RetryDelay }
import ./task { MaxAttempts, Position }

// The unit that's given back to the disk.
pub const block_size = 4096

pub const first_position = block_size
const copy_size = 25
pub const header_size = 2 * copy_size

const magic = "SHRINKQ1"
const delay_magic = "SHQ2"

pub type End = Position where it >= first_position and it % cell_size == 0

pub data Header {
  max_attempts: MaxAttempts,
  retry_delay: RetryDelay? = none,

  // Everything before this is a task or a hole. Anything after it is from an add that didn't
  // finish.
  end: End = first_position,

  // How often running workers have been asked to look back at tasks that they've passed.
  // notes.stet says when that happens, and how.
  look_backs: u32 = 0,
}

pub table FormatError | message: Str {
  not_a_queue         | "it isn't a queue"
  damaged_header      | "its header is damaged"
  cut_short           | "it has been cut short"
}

pub fn encode(header: Header) -> [u8; header_size] {
  claim decode(result) == header

  var bytes = [u8(0); header_size]
  if header.retry_delay is some(seconds) {
    bytes[..4].copy_from(delay_magic)
    bytes.store_le32(4, u32(seconds))
  } else {
    bytes[..8].copy_from(magic)
  }

  bytes.store_le64(8, u64(header.end))
  bytes.store_le32(16, header.look_backs)
  bytes[20] = header.max_attempts
  bytes.store_le32(21, crc.crc32c(0, bytes[..21]))
  bytes.copy_items(0, copy_size, copy_size)
  prove bytes[..copy_size].load_le64(8) == u64(header.end)
  bytes
}

pub fn decode(bytes: [u8]) -> Header {
  if bytes.size < header_size { fail FormatError.not_a_queue }
  decode_copy(bytes[..copy_size]) catch _ { decode_copy(bytes[copy_size..header_size]) }
}

fn decode_copy(bytes: [u8]) -> Header {
  require bytes.size == copy_size

  has_delay = bytes.starts_with(delay_magic)
  if not has_delay and not bytes.starts_with(magic) { fail FormatError.not_a_queue }
  if bytes.load_le32(21) != crc.crc32c(0, bytes[..21]) { fail FormatError.damaged_header }

  var retry_delay: RetryDelay? = none
  if has_delay {
    retry_delay = RetryDelay.of(bytes.load_le32(4)) else fail FormatError.damaged_header
  }

  Header {
    retry_delay,
    end: End.of(bytes.load_le64(8)) else fail FormatError.damaged_header,
    look_backs: bytes.load_le32(16),
    max_attempts: MaxAttempts.of(bytes[20]) else fail FormatError.damaged_header,
  }
}
