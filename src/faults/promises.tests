// What workers have been told by the queue q, which has to stay true.
import system { FakeDisk, FakeLog }
import ../fakes { FakeHoles }
import ../holes { Holes }
import ../queue { Queue }

with Fs, Disk, FileInfo, FileControl = FakeDisk.new(), Holes = FakeHoles.new(), Log = FakeLog.new()

pub const max_attempts = 2

pub type Promises {
  pub readonly added: Map<Size, List<u8>> = Map(),
  handouts: Map<Size, Int> = Map(),
  maybe_done: Set<Size> = Set(),         // Finishing these was asked for.
  pub readonly done: Set<Size> = Set(),  // Finishing these was confirmed.
}

pub fn Promises.new() -> Promises { Promises {} }

pub fn Promises.add(edit self, worker: Queue, sizes: [Size]) {
  payloads = sizes.map(size => List.filled(size, u8(1 + size % 255)))
  for i, id in worker.add(payloads.map(payload => payload[..])) {
    expect not @added.has(id)
    @added[id] = payloads[i]
  }
}

pub fn Promises.next(edit self, edit worker: Queue) -> Size? {
  handout = try worker.take_next()
  @handouts.increment(handout.id)
  expect not @done.has(handout.id)
  expect @handouts[handout.id] <= handout.attempt <= max_attempts
  handout.id
}

pub fn Promises.finish(edit self, edit worker: Queue, id: Size) {
  @maybe_done.add(id)
  worker.finish(id)
  @done.add(id)
}

pub fn Promises.verify(self) {
  reader = queue.open("q")
  survey = reader.survey()

  // The only alarm is for a sector of a punch that a power cut tore.
  for at in survey.damage {
    expect Holes.punch.calls.any(call => call.args.at <= at < call.args.at + call.args.size)
    expect Fs.files["q"][at..at + 512].all(byte => byte == 0)
  }

  for entry in survey.unfinished {
    id = entry.task.position
    payload = reader.payload(id)  // This fails if any of it has been punched out.
    expect not @done.has(id) and entry.task.attempts >= (@handouts.get(id) else 0)
    if @added.get(id) is some(added) { expect payload == added }
  }

  for id, _ in @added {
    expect @maybe_done.has(id) or survey.unfinished.any(entry => entry.task.position == id)
  }
}
