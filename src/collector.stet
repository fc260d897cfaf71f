// Pages through all the archives at once, with a task for each.
import io
import tasks
import ./archives { Archive, Cursor, Page }
import ./jobs { Ending, Findings, Job, out_of_attempts }
import ./last_tries { LastTries, Schedule, set_aside }
import ./notices
import ./pauses { wait_out }
import ./printable
import ./sales { Sale, SaleId }
import ./search { Search }
import ./shortlist { is_one_lot }

// `endings` has an item for each archive.
pub data Collection { search: Search, endings: List<Ending> }

const page_added = tasks.Notify.new()

pub fn collect(archives: [Archive], job: Job) -> Collection {
  // Every archive is read, once, under its own position.
  claim read_while_needed.calls.size == archives.size
  claim every position in 0..archives.size { read_while_needed(position: position) called }
  claim before read_while_needed(archive, position, asked_for) {
    position < archives.size and identical(archive, archives[position]) and asked_for == job
  }

  claim before Search.new(wanted, archive_count, criteria) {
    wanted == job.wanted and archive_count == archives.size and criteria == job.criteria
  }

  claim last Search.snapshot returned found and identical(result.search, found)

  with Findings = Search.new(job.wanted, archives.size, job.criteria),
      LastTries = Schedule.new(archives.size) {
    endings = tasks.map_index(archives.size, position => {
      ending = read_while_needed(archives[position], position, job)
      LastTries.stop_awaiting(position)
      ending
    })

    Collection { search: Findings.snapshot(), endings }
  }
}

// Another archive's page can rule this one out at any time, which cuts short its request or its
// wait.
fn read_while_needed(archive: Archive, position: Size, job: Job) -> Ending {
  claim read_archive.calls.size == 1 and last read_archive returned result
  claim before read_archive(asked, at, asked_for) {
    identical(asked, archive) and at == position and asked_for == job
  }

  tasks.cancel_when(
    () => read_archive(archive, position, job),
    () => {
      _ = page_added.wait_until(forever, () => not Findings.could_improve(position))
    },
  )
}

fn read_archive(archive: Archive, position: Size, job: Job) -> Ending {
  // It starts at the first page, and asks for each of the others by the cursor of the one before.
  claim before fetch_page(asked, at, asked_for, cursor) {
    identical(asked, archive)
      and at == position
      and asked_for == job
      and if fetch_page called {
        last fetch_page returned page and page.next is not none and cursor == page.next
      } else {
        cursor is none
      }
  }

  // Each page that comes is taken in whole, and only one without a cursor counts as the last.
  claim after fetch_page returned _ { Findings.add_page called }
  claim before Findings.add_page(at, sales, is_last) {
    last fetch_page returned page
      and at == position
      and sales == page.sales
      and is_last == (page.next is none)
      and fetch_page.calls.size == Findings.add_page.calls.size + 1
  }

  // No page is asked for once the idle pages in a row have reached the limit.
  claim before fetch_page(_, _, _, _) { idle_run(pages_taken()) < job.max_idle_pages }

  // It has one last try over all of its pages, and none unless the job allows it.
  claim set_aside.calls.size <= Int(job.allows_last_try)
  claim before fetch_page(has_last_try: is_unspent) {
    is_unspent == (job.allows_last_try and set_aside never called)
  }

  // It goes on until there's a reason to stop, however many pages there are.
  claim fetch_page failed result or match result {
    :not_needed =>
      last fetch_page returned page and page.next is none and last Findings.add_page returned true
    :gave_up(_) => last Findings.add_page returned false
      or is_cursor_repeated()
      or (idle_run(pages_taken()) == job.max_idle_pages
        and last fetch_page returned page
        and page.next is not none)
    :canceled => false
  }

  var cursor: Cursor? = none, used_cursors = Set<Text>()
  var sent = Set<SaleId>(), idle_pages = 0
  var has_last_try = job.allows_last_try
  loop {
    invariant fetch_page.calls.size == Findings.add_page.calls.size
    invariant set_aside.calls.size + Int(has_last_try) == Int(job.allows_last_try)
    invariant every used in used_cursors { cursor == used or fetch_page(cursor: used) called }
    invariant idle_pages == idle_run(pages_taken()) < job.max_idle_pages
    invariant every id: SaleId {
      sent.has(id) == any sales in pages_taken() {
        any sale in sales { sale.spec_id() == id }
      }
    }

    page = fetch_page(archive, position, job, cursor, edit has_last_try) catch ending {
      return ending
    }

    if not Findings.add_page(position, page.sales, is_last: page.next is none) {
      return :gave_up("sent sales that aren't newest first")
    }

    page_added.wake_all()

    next = page.next else return :not_needed
    if not used_cursors.add(next) { return :gave_up("its pages go round in a circle") }

    idle_pages = if remember(edit sent, page.sales) { 0 } else { idle_pages + 1 }
    if idle_pages == job.max_idle_pages {
      return :gave_up("sent nothing new in {idle_pages.with_noun("page", "pages")}")
    }

    cursor = next
  }
}

// Adds a page's sales to those that its archive has sent. Returns true if any of them is new.
fn remember(edit sent: Set<SaleId>, sales: [Sale]) -> Bool {
  claim result == any sale in sales { not (old sent).has(sale.spec_id()) }
  claim every id: SaleId {
    sent.has(id) == ((old sent).has(id) or any sale in sales { sale.spec_id() == id })
  }

  var has_new = false
  for sale in sales {
    if sent.add(sale.id()) { has_new = true }
  }

  has_new
}

// Whether the latest page points to one that was asked for already.
spec fn is_cursor_repeated() -> Bool {
  last fetch_page returned page and page.next is not none and fetch_page(cursor: page.next) called
}

// The sales of each page that this archive has sent.
spec fn pages_taken() -> [[Sale]] { Findings.add_page.calls.map(call => call.args.sales) }

// How many idle pages these end with. A page is idle if an earlier one had each of its sales.
spec fn idle_run(pages: [[Sale]]) -> Int {
  latest = pages.last() else return 0
  earlier = pages[..pages.size - 1]
  is_idle = every sale in latest {
    any page in earlier {
      any other in page { is_one_lot(other, sale) }
    }
  }

  if is_idle { idle_run(earlier) + 1 } else { 0 }
}

// Asks for one page until it comes. Fails with the Ending if there's a reason to stop first. If the
// attempts run out and the archive still has its last try, that's spent on one more.
fn fetch_page(
  archive: Archive,
  position: Size,
  job: Job,
  cursor: Cursor?,
  edit has_last_try: Bool,
) -> Page {
  claim Archive.request_page.calls.size <= job.max_attempts + Int(old has_last_try)
  claim before Archive.request_page(asked, query, place, until) {
    identical(asked, archive)
      and query == job.query
      and place == cursor
      and until == job.criteria.window.as_of
  }

  // Being set aside spends the last try, and only follows a final attempt that may work again.
  claim set_aside.calls.size <= Int(old has_last_try)
  claim has_last_try == (old has_last_try and set_aside never called)
  claim before set_aside(_, at, _, delay) {
    at == position
      and Archive.request_page.calls.size == job.max_attempts
      and last Archive.request_page returned :passing(_, asked)
      and delay == asked
  }

  // A page that comes is returned, and nothing else is.
  claim if succeeds {
    last Archive.request_page returned :page(page) and page == result
  }

  claim if fails { Archive.request_page never returned :page(_) }

  // It only stops if the archive is ruled out, has failed for good, or the task is canceled.
  claim if fails Ending(ending) {
    match ending {
      :not_needed => last Findings.could_improve(position) returned false
      :gave_up(_) => last Archive.request_page returned :lasting(_)
        or Archive.request_page.calls.size == job.max_attempts + Int(old has_last_try)
        or last set_aside returned false
      :canceled => last Archive.request_page returned :canceled or last wait_out returned false
    }
  }

  // Each attempt follows a check of its own that the archive still matters.
  claim before Archive.request_page(_, _, _, _) {
    last Findings.could_improve(position) returned true
      and Findings.could_improve.calls.size
        == Archive.request_page.calls.size + set_aside.calls.size + 1
  }

  // Each retry follows a whole wait of its own, for at least as long as the archive asked. For a
  // last try, that's the time for which it was set aside.
  claim before Archive.request_page(_, _, _, _) {
    if Archive.request_page.calls.size < job.max_attempts {
      wait_out.calls.size == Archive.request_page.calls.size
        and if last Archive.request_page returned :passing(_, delay) {
          last wait_out(pause) returned true and pause >= delay
        }
    } else {
      last set_aside returned true
    }
  }

  // No pause between the usual attempts is longer than README.md's 8 s, unless the archive asked
  // for just that long. `set_aside` limits the one before a last try.
  claim before wait_out(pause) {
    last Archive.request_page returned :passing(_, delay)
      and (pause <= 8s or pause == delay or Archive.request_page.calls.size == job.max_attempts)
  }

  // What an archive said can't add a line, or reach the terminal's controls.
  claim before io.print_error(line) { printable.has_no_ascii_control(line) }

  var attempts = 0
  while Findings.could_improve(position) {
    invariant Archive.request_page.calls.size == attempts < job.max_attempts
    invariant Findings.could_improve.calls.size == attempts
    invariant set_aside never called and has_last_try == old has_last_try

    attempts += 1
    match archive.request_page(job.query, cursor, until: job.criteria.window.as_of) {
      :page(page) => return page
      :canceled => fail Ending.canceled
      :lasting(reason) => fail Ending.gave_up(reason)
      :passing(reason, delay) if attempts < job.max_attempts => {
        pause = pauses.before_retry(attempts, delay)
        notices.tell_of_retry(archive, pause, reason)
        LastTries.start_pause(position, pause)
        if not wait_out(pause) { fail Ending.canceled }
        LastTries.end_pause(position)
      }
      :passing(reason, delay) => {
        if not has_last_try { fail out_of_attempts(reason, attempts) }

        has_last_try = false
        return last_tries.make(archive, position, job, cursor, reason, delay)
      }
    }
  }

  fail Ending.not_needed
}
