// Fakes for the ports that the C code provides.
import glue
import io
import sim
import ./holes { Descriptor, Holes }
import ./input { Input }
import ./output { Output }

// Holes for a simulated disk, which has none of its own. The queue's file has to be named q.
//
// A punch is an ordinary write of zeros, so a power cut may lose it or keep any of its sectors.
pub shared type FakeHoles { pub can_punch: Bool = true }

pub fn FakeHoles.new() -> FakeHoles { FakeHoles {} }

pub FakeHoles is Holes {
  fn open(self, _path: [u8], _device: Int, _inode: Int) -> Descriptor fails glue.LibraryError {
    if sim.should_fail("open") { fail refused() }
    Descriptor { number: 0 }
  }

  fn punch(self, _file: Descriptor, at: Size, size: Size) fails glue.LibraryError {
    if not @can_punch { fail refused() }
    :ok(file) = Disk.open(:path("q"), :write, :default) else fail refused()
    if Disk.write_at(file, at, List.filled(size, u8(0))) is not :done { fail refused() }
  }

  fn next_data(self, _file: Descriptor, at: Size) -> Size? fails glue.LibraryError {
    if sim.should_fail("next_data") { fail refused() }
    first_data(at) catch _ { fail refused() }
  }
}

fn refused() -> glue.LibraryError { glue.LibraryError { message: "the disk failed" } }

// Takes each block of zeros for a hole, as a sparse copy does, even a last one that isn't full.
fn first_data(from: Size) -> Size? {
  file = io.open("q")
  size = file.size()
  zeros = [u8(0); 4096]
  for at in from - from % 4096..size by 4096 {
    length = min(4096, size - at)
    if (file.read_exact(at, length) else [])[..] != zeros[..length] { return max(at, from) }
  }

  none
}

// test/work.sh checks what real programs read.
pub shared type FakeInput {}

pub fn FakeInput.new() -> FakeInput { FakeInput {} }

pub FakeInput is Input {
  fn set(self, _contents: [u8]) fails glue.LibraryError {}
}

// test/closed_output.py tries real pipes and sockets.
pub shared type FakeOutput {}

pub fn FakeOutput.new() -> FakeOutput { FakeOutput {} }

pub FakeOutput is Output {
  fn has_lost_reader(self) -> Bool { false }
}
