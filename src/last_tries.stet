// With `--last-try`, an archive that uses up a page's attempts is set aside. It's asked once more
// when each of the others has ended, has been set aside at some time, or is in a long pause.
import tasks
import ./archives { Archive, Cursor, Page }
import ./jobs { Ending, Findings, Job, out_of_attempts }
import ./notices
import ./pauses { wait_out }

// ## When the last tries are due

// The positions of the archives that the last tries wait for, and of those that they'll wait for
// again after a long pause. One that has ended or been set aside is in neither set, and never comes
// back, so the last tries don't wait for each other.
pub type Schedule { awaited: Set<Int>, in_long_pause: Set<Int> = Set() }

pub shared port LastTries = Schedule { stop_awaiting, start_pause, end_pause, are_due }

const became_due = tasks.Notify.new()

pub fn Schedule.new(archive_count: Size) -> Schedule {
  Schedule { awaited: Set.of(List.filled_by(archive_count, position => position)) }
}

// For an archive that has ended or is being set aside.
pub fn Schedule.stop_awaiting(edit self, position: Size) {
  @awaited.swap_remove(position)
  @wake_if_due()
}

pub fn Schedule.start_pause(edit self, position: Size, pause: Duration) {
  if not pauses.is_long(pause) { return }

  if @awaited.swap_remove(position) { @in_long_pause.add(position) }
  @wake_if_due()
}

pub fn Schedule.end_pause(edit self, position: Size) {
  if @in_long_pause.swap_remove(position) { @awaited.add(position) }
}

pub fn Schedule.are_due(self) -> Bool { @awaited.is_empty() }

fn Schedule.wake_if_due(self) {
  if @are_due() { became_due.wake_all() }
}

// Returns false if the task was canceled, even though an interrupt also ends the other archives.
fn wait_until_due() -> Bool {
  became_due.wait_until(forever, () => LastTries.are_due()) and not tasks.is_canceled()
}

// ## Making one

// Sets the archive aside, and then asks once more for the page whose attempts ran out. `reason` and
// `delay` are from the final attempt. Fails with the Ending if the page doesn't come.
pub fn make(
  archive: Archive,
  position: Size,
  job: Job,
  cursor: Cursor?,
  reason: Str,
  delay: Duration,
) -> Page {
  if not set_aside(archive, position, reason, delay) {
    fail out_of_attempts(reason, job.max_attempts)
  }

  // Another archive may have ruled this one out while its delay ran.
  if not Findings.could_improve(position) { fail Ending.not_needed }

  notices.tell_of_last_try(archive)
  match archive.request_page(job.query, cursor, until: job.criteria.window.as_of) {
    :page(page) => page
    :canceled => fail Ending.canceled
    :lasting(why) => fail Ending.gave_up(why)
    :passing(why, _) => fail out_of_attempts(why, job.max_attempts + 1)
  }
}

// Waits until the archive's last try is due, and then for what's left of its delay. Returns false
// if it's ruled out or the task is canceled first.
pub fn set_aside(archive: Archive, position: Size, reason: Str, delay: Duration) -> Bool {
  // The time that has passed and any wait that follows cover the delay, and the wait is no longer
  // than the delay. The prover doesn't know that this clock never goes back.
  claim if result {
    time_passed() is some(passed)
      and if 0s <= passed < delay {
        last wait_out(pause) returned true and passed + pause >= delay
      }
  }

  claim before wait_out(pause) {
    time_passed() is some(passed) and (passed < 0s or pause <= delay)
  }

  // The last try is only withheld if the archive is ruled out, or a wait is canceled.
  claim result
    or last Findings.could_improve(position) returned false
    or last wait_until_due returned false
    or last wait_out returned false

  since = Clock.monotonic()
  LastTries.stop_awaiting(position)

  // The page that makes the last try due may be the one that rules this archive out.
  if not wait_until_due() or not Findings.could_improve(position) { return false }

  delay_left = delay - (Clock.monotonic() - since).round_down(1ms)
  if delay_left <= 0s { return true }

  notices.tell_of_retry(archive, delay_left, reason)
  wait_out(delay_left)
}

// The time between the clock's two readings.
spec fn time_passed() -> Duration? {
  readings = Clock.monotonic.calls
  if readings.size == 2 and readings[0].result is some(start) and readings[1].result is some(end) {
    end - start
  } else {
    none
  }
}
