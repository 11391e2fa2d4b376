type SmallSize = Int where 0 <= it <= 1600
type Sizes = List<SmallSize> where it.size <= 12

fn payload_of(size: Size) -> List<u8> { List.filled_by(size, i => u8.wrap(i * 7 + size)) }

fn sectors_of(file: [u8]) -> List<Sector> {
  List.filled_by(
    file.size.ceil_div(512),
    n => parse(file[n * 512..min(n * 512 + 512, file.size)], n * 512),
  )
}

test end_of {
  0, 0     => 16
  0, 1     => 32
  0, 496   => 512
  0, 497   => 544
  496, 0   => 512
  496, 1   => 544
  496, 496 => 1024
  496, 497 => 1056
}

test "a payload reads back, wherever in a sector it starts" {
  for position in 512..1024 by 16 {
    for size in [0, 1, 15, 16, 17, 479, 480, 481, 495, 496, 497, 992, 993, 5000] {
      var stored = List<u8>()
      lay_out(edit stored, position, payload_of(size))
      :task(task) = cell.decode(stored, position) else panic("a task starts with its cell")
      expect position + stored.size == end_of(position, size)
      expect gather(task, stored) == payload_of(size)
    }
  }
}

test "each sector names exactly the tasks that have a byte in it" (sizes: Sizes) {
  var file = List<u8>(), extents = List<(Int, Int)>()
  for size in sizes {
    start = file.size
    lay_out(edit file, start, payload_of(size))
    extents.push((start, file.size))
  }

  for n, sector in sectors_of(file) {
    var named = sector.tasks.map(task => Int(task.position))
    if sector.owner is some(owner) { named.insert(0, owner) }
    inside = extents.filter(((start, end)) => start < n * 512 + 512 and end > n * 512)
    expect named == inside.map(((start, _)) => start) and not sector.is_damaged
  }
}

test "a payload that looks like a cell isn't taken for one after a lost sector" {
  var payload = List.filled(496, u8(1)), file = List<u8>()
  payload.extend(cell.encode(:task(Task(528, 0, 0)), 528))
  lay_out(edit file, 0, payload)
  file[..512].fill(0)
  expect sectors_of(file) == [Sector { is_damaged: true }, Sector { owner: 0 }]
}

test "damage is noticed, and the tasks before it are still found" {
  var file = List<u8>()
  for at in [0, 32, 64] { lay_out(edit file, at, "hello") }
  file[34] ^= 1
  file[17] ^= 1
  sector = parse(file, 0)
  expect sector.is_damaged and sector.tasks.map(task => task.position) == [0]
  expect gather(sector.tasks[0], file[..32]) is none
}

test "a continuation is damage unless it starts its sector, and its owner comes earlier" {
  expect parse(cell.encode(:continuation(512, 0), 512), 512) == Sector { is_damaged: true }

  twice = concat([cell.encode(:continuation(16, 0), 512), cell.encode(:continuation(0, 0), 528)])
  expect parse(twice, 512) == Sector { owner: 16, is_damaged: true }
}
