// The lines that the appraiser sees while the search is running.
import io
import ./archives { Archive }
import ./printable

pub fn tell_of_retry(archive: Archive, pause: Duration, reason: Str) {
  tell("Retrying {archive.name} in {pause}: {reason}")
}

pub fn tell_of_last_try(archive: Archive) { tell("Trying {archive.name} one last time") }

fn tell(line: Str) { io.print_error(printable.replace_marks_and_controls(line)) }
