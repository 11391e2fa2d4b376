type SmallSize = Int where 0 <= it <= 1600
type Shapes = List<(SmallSize, Timer)> where it.size <= 12

fn payload_of(size: Size) -> List<u8> { List.filled_by(size, i => u8.wrap(i * 7 + size)) }

fn sectors_of(file: [u8]) -> List<Sector> {
  List.filled_by(
    file.size.ceil_div(512),
    n => parse(file[n * 512..min(n * 512 + 512, file.size)], n * 512),
  )
}

const timed = Timer.until(Moment.from_seconds(1))

test end_of {
  0, 0, :absent     => 16
  0, 1, :absent     => 32
  0, 496, :absent   => 512
  0, 497, :absent   => 544
  496, 0, :absent   => 512
  496, 1, :absent   => 544
  496, 496, :absent => 1024
  496, 497, :absent => 1056
  0, 0, timed       => 32
  0, 480, timed     => 512
  0, 481, timed     => 544
  480, 0, timed     => 512
  480, 1, timed     => 544
}

test "a payload reads back, wherever in a sector it starts" {
  timer = each(Timer.absent, timed)
  for position in 512..=1024 - cell.head_size(timer) by 16 {
    for size in [0, 1, 15, 16, 17, 479, 480, 481, 495, 496, 497, 992, 993, 5000] {
      var stored = List<u8>()
      lay_out(edit stored, position, payload_of(size), timer)
      :task(task) = cell.decode(stored, position) else panic("a task starts with its cell")
      expect position + stored.size == end_of(position, size, timer) and task.timer == timer
      expect gather(task, stored) == payload_of(size)
    }
  }
}

test "each sector names exactly the tasks that have a byte in it" (shapes: Shapes) {
  var file = List<u8>(), extents = List<(Int, Int)>()
  for (size, timer) in shapes {
    start = make_room(edit file, file.size, timer)
    lay_out(edit file, start, payload_of(size), timer)
    extents.push((start, file.size))
  }

  for n, sector in sectors_of(file) {
    var named = sector.tasks.map(task => Int(task.position))
    if sector.owner is some(owner) { named.insert(0, owner) }
    inside = extents.filter(((start, end)) => start < n * 512 + 512 and end > n * 512)
    expect named == inside.map(((start, _)) => start) and not sector.is_damaged
  }
}

test "a payload that looks like a cell isn't taken for one after a lost sector" {
  var payload = List.filled(496, u8(1)), file = List<u8>()
  payload.extend(cell.encode(:task(Task(528, 0, 0)), 528))
  lay_out(edit file, 0, payload, :absent)
  file[..512].fill(0)
  expect sectors_of(file) == [Sector { is_damaged: true }, Sector { owner: 0 }]
}

test "damage is noticed, and the tasks before it are still found" {
  var file = List<u8>()
  for at in [0, 32, 64] { lay_out(edit file, at, "hello", :absent) }
  file[34] ^= 1
  file[17] ^= 1
  sector = parse(file, 0)
  expect sector.is_damaged and sector.tasks.map(task => task.position) == [0]
  expect gather(sector.tasks[0], file[..32]) is none
}

test "a continuation is damage unless it starts its sector, and its owner comes earlier" {
  expect parse(cell.encode(:continuation(512, 0), 512), 512) == Sector { is_damaged: true }

  twice = concat([cell.encode(:continuation(16, 0), 512), cell.encode(:continuation(0, 0), 528)])
  expect parse(twice, 512) == Sector { owner: 16, is_damaged: true }
}

test "a task with a time doesn't start in a sector's last cell, and padding is damage elsewhere" {
  var file = List<u8>()
  lay_out(edit file, 0, payload_of(480), :absent)
  expect make_room(edit file, 496, :absent) == 496 and make_room(edit file, 496, timed) == 512
  expect parse(file, 0) is Sector { tasks: [_], is_damaged: false, .. }
  expect parse(cell.encode(:padding, 512), 512) == Sector { is_damaged: true }
}
