// The two system calls for sparse files that the standard library doesn't have. holes.c makes them.
import glue

// A second descriptor for the queue's file. It stays open until the process ends.
pub data Descriptor { number: i32 }

pub port Holes {
  // Fails unless `path` still names the file with this device and inode.
  open(path: [u8], device: Int, inode: Int) -> Descriptor fails glue.LibraryError

  // Frees the disk space of a range, which then reads as zeros. The file keeps its size.
  punch(file: Descriptor, at: Size, size: Size) fails glue.LibraryError

  // The first offset from `at` on that isn't in a hole, or none if there's only a hole left.
  next_data(file: Descriptor, at: Size) readonly -> Size? fails glue.LibraryError
    guarded claim if succeeds and result is some(found) { found >= at }
}
