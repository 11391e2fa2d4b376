// Makes the simulated disk fail partway through some work.
import system { FakeDisk }

with Fs, Disk, FileInfo, FileControl = FakeDisk.new()

pub type Fault = power_cut | failed_change

// Runs `work` with a fault once it has made this many changes to the disk, and returns whether it
// got to its end. After a power cut, the caller has to restart the disk.
pub fn interrupt_after<E>(changes: Int, fault: Fault, work: fn() fails E) -> Bool {
  match fault {
    :power_cut => Disk.power_loss_after = changes
    :failed_change => Fs.failing_changes = [changes]
  }

  var has_ended = true
  work() catch _ { has_ended = false }
  Fs.failing_changes = []
  has_ended
}

// The same, with the test run again for a fault at each change in turn. It checks that `work` makes
// no more than `most_changes`, so that none is left out.
pub fn interrupt<E>(fault: Fault, most_changes: Int = 40, work: fn() fails E) -> Bool {
  changes = each(0..=most_changes)
  has_ended = interrupt_after(changes, fault, work)
  expect has_ended or changes < most_changes
  has_ended
}
