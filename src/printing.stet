// What the commands print on standard output.
import io
import unix
import ./queue { Survey }
import ./schedule { Time }
import ./task { Position, Status }

pub fn print_ids(ids: [Position]) {
  io.with_stdout(print => for id in ids { print("{id}\n") })
}

pub fn print_list(survey: Survey) {
  io.with_stdout(
    print => for entry in survey.unfinished {
      (task, status) = (entry.task, entry.status)
      due = if status == :delayed and task.timer is :until(moment) {
        " {Time { moment }}"
      } else {
        ""
      }

      print("{task.position} {status.label} {task.attempts} {task.size}{due}\n")
    }
  )
}

pub fn print_status(survey: Survey, file: unix.Metadata) {
  io.with_stdout(print => {
    for status in [Status.waiting, :running, :delayed, :set_aside] {
      print("{status.label} {survey.unfinished.count(entry => entry.status == status)}\n")
    }

    print("file-bytes {file.size}\ndisk-bytes {file.blocks * 512}\n")
  })
}
