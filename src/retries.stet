// The attempts at one page.
import io
import ./archives { Archive, Cursor, Page }
import ./jobs { Ending, Findings, Job, out_of_attempts }
import ./last_tries { LastTries, set_aside }
import ./notices
import ./pauses { wait_out }
import ./printable

// Asks for one page until it comes. Fails with the Ending if there's a reason to stop first. If the
// attempts run out and the archive still has its last try, that's spent on one more.
pub fn fetch_page(
  archive: Archive,
  position: Size,
  job: Job,
  cursor: Cursor?,
  edit has_last_try: Bool,
) -> Page {
  claim Archive.request_page.calls.size <= job.max_attempts + Int(old has_last_try)
  claim before Archive.request_page(asked, query, place, until) {
    identical(asked, archive)
      and query == job.query
      and place == cursor
      and until == job.criteria.window.as_of
  }

  // Being set aside spends the last try, and only follows a final attempt that may work again.
  claim set_aside.calls.size <= Int(old has_last_try)
  claim has_last_try == (old has_last_try and set_aside never called)
  claim before set_aside(_, at, _, delay) {
    at == position
      and Archive.request_page.calls.size == job.max_attempts
      and last Archive.request_page returned :passing(_, asked)
      and delay == asked
  }

  // A page that comes is returned, and nothing else is.
  claim if succeeds {
    last Archive.request_page returned :page(page) and page == result
  }

  claim if fails { Archive.request_page never returned :page(_) }

  // It only stops if the archive is ruled out, has failed for good, or the task is canceled.
  claim if fails Ending(ending) {
    match ending {
      :not_needed => last Findings.could_improve(position) returned false
      :gave_up(_) => last Archive.request_page returned :lasting(_)
        or Archive.request_page.calls.size == job.max_attempts + Int(old has_last_try)
        or last set_aside returned false
      :canceled => last Archive.request_page returned :canceled or last wait_out returned false
    }
  }

  // Each attempt follows a check of its own that the archive still matters.
  claim before Archive.request_page(_, _, _, _) {
    last Findings.could_improve(position) returned true
      and Findings.could_improve.calls.size
        == Archive.request_page.calls.size + set_aside.calls.size + 1
  }

  // Each retry follows a whole wait of its own, for at least as long as the archive asked. For a
  // last try, that's the time for which it was set aside.
  claim before Archive.request_page(_, _, _, _) {
    if Archive.request_page.calls.size < job.max_attempts {
      wait_out.calls.size == Archive.request_page.calls.size
        and if last Archive.request_page returned :passing(_, delay) {
          last wait_out(pause) returned true and pause >= delay
        }
    } else {
      last set_aside returned true
    }
  }

  // No pause between the usual attempts is longer than README.md's 8 s, unless the archive asked
  // for just that long. `set_aside` limits the one before a last try.
  claim before wait_out(pause) {
    last Archive.request_page returned :passing(_, delay)
      and (pause <= 8s or pause == delay or Archive.request_page.calls.size == job.max_attempts)
  }

  // What an archive said can't add a line, or reach the terminal's controls.
  claim before io.print_error(line) { printable.has_no_ascii_control(line) }

  var attempts = 0
  while Findings.could_improve(position) {
    invariant Archive.request_page.calls.size == attempts < job.max_attempts
    invariant Findings.could_improve.calls.size == attempts
    invariant set_aside never called and has_last_try == old has_last_try

    attempts += 1
    match archive.request_page(job.query, cursor, until: job.criteria.window.as_of) {
      :page(page) => return page
      :canceled => fail Ending.canceled
      :lasting(reason) => fail Ending.gave_up(reason)
      :passing(reason, delay) if attempts < job.max_attempts => {
        pause = pauses.before_retry(attempts, delay)
        notices.tell_of_retry(archive, pause, reason)
        LastTries.start_pause(position, pause)
        if not wait_out(pause) { fail Ending.canceled }
        LastTries.end_pause(position)
      }
      :passing(reason, delay) => {
        if not has_last_try { fail out_of_attempts(reason, attempts) }

        has_last_try = false
        return last_tries.make(archive, position, job, cursor, reason, delay)
      }
    }
  }

  fail Ending.not_needed
}
