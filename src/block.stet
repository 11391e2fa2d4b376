// A block's worth of sectors, which is the unit that's read in a scan and punched out.
import ./header { block_size }
import ./sector { Sector, sector_size }
import ./task { Position, Task }

pub data Block {
  at: Position,
  size: Size,  // less than `block_size` only at the queue's end, where tasks may yet be added
  tasks: List<Task> = [],  // the tasks that start here
  owners: List<Position> = [],  // where the other tasks that have bytes here start
  damage: List<Position> = [],  // the sectors that couldn't be read to their end, or lost a time
}

// Whether a block's bytes mean that it was given back, whether or not it takes up disk space.
pub fn is_hole(bytes: [u8]) -> Bool {
  claim result == (bytes.size == block_size and sector.is_zeros(bytes))

  bytes.size == block_size and bytes.all(byte => byte == 0)
}

pub fn parse(bytes: [u8], at: Position) -> Block {
  claim result.at == at and result.size == bytes.size

  // Unless it's a hole, every sector is read, and nothing that's found there is left out.
  claim is_hole(bytes) or sector.parse.calls.size == bytes.size.ceil_div(sector_size)
  claim before sector.parse(part, start) {
    offset = sector.parse.calls.size * sector_size
    start == at + offset and part == bytes[offset..min(offset + sector_size, bytes.size)]
  }

  claim every sector.parse(_, start) returned found { result.includes(found, start) }

  // Each of those sectors that's all zeros is damage.
  claim every sector.parse(part, start) returned _ {
    if not part.is_empty() and sector.is_zeros(part) { result.damage.has(start) }
  }

  var block = Block { at, size: bytes.size }
  if is_hole(bytes) { return block }

  for offset in 0..bytes.size by sector_size {
    invariant sector.parse.calls.size * sector_size == offset

    found = sector.parse(bytes[offset..min(offset + sector_size, bytes.size)], at + offset)
    if found.owner is some(owner) and not block.tasks.any(task => task.position == owner) {
      _ = block.owners.push_unique(owner)
    }

    block.tasks.extend(found.tasks)
    if found.is_damaged or found.tasks.any(task => task.has_lost_its_time()) {
      block.damage.push(at + offset)
    }
  }

  block
}

spec fn Block.includes(self, found: Sector, at: Position) -> Bool {
  (every task in found.tasks { @tasks.has(task) })
    and (if found.owner is some(owner) {
      @owners.has(owner) or any task in @tasks { task.position == owner }
    })
    and (if found.is_damaged { @damage.has(at) })
}

pub fn start_of(at: Size) -> Size { at - at % block_size }

// The next block in which a task can start. This skips the middle of a large task.
pub fn Block.next_start(self) -> Size {
  last = @tasks.last() else return @at + block_size
  max(@at + block_size, start_of(sector.end_of_task(last)))
}
