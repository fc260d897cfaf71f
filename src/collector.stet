// Pages through all the archives at once, with a task for each.
import tasks
import ./archives { Archive, Cursor }
import ./jobs { Ending, Findings, Job }
import ./last_tries { LastTries, Schedule, set_aside }
import ./retries { fetch_page }
import ./sales { Sale, SaleId }
import ./search { Search }
import ./shortlist { is_one_lot }

// `endings` has an item for each archive.
pub data Collection { search: Search, endings: List<Ending> }

const page_added = tasks.Notify.new()

pub fn collect(archives: [Archive], job: Job) -> Collection {
  // Every archive is read, once, under its own position.
  claim read_while_needed.calls.size == archives.size
  claim every position in 0..archives.size { read_while_needed(position: position) called }
  claim before read_while_needed(archive, position, asked_for) {
    position < archives.size and identical(archive, archives[position]) and asked_for == job
  }

  claim before Search.new(wanted, archive_count, criteria) {
    wanted == job.wanted and archive_count == archives.size and criteria == job.criteria
  }

  claim last Search.snapshot returned found and identical(result.search, found)

  with Findings = Search.new(job.wanted, archives.size, job.criteria),
      LastTries = Schedule.new(archives.size) {
    endings = tasks.map_index(archives.size, position => {
      ending = read_while_needed(archives[position], position, job)
      LastTries.stop_awaiting(position)
      ending
    })

    Collection { search: Findings.snapshot(), endings }
  }
}

// Another archive's page can rule this one out at any time, which cuts short its request or its
// wait.
fn read_while_needed(archive: Archive, position: Size, job: Job) -> Ending {
  claim read_archive.calls.size == 1 and last read_archive returned result
  claim before read_archive(asked, at, asked_for) {
    identical(asked, archive) and at == position and asked_for == job
  }

  tasks.cancel_when(
    () => read_archive(archive, position, job),
    () => {
      _ = page_added.wait_until(forever, () => not Findings.could_improve(position))
    },
  )
}

fn read_archive(archive: Archive, position: Size, job: Job) -> Ending {
  // It starts at the first page, and asks for each of the others by the cursor of the one before.
  claim before fetch_page(asked, at, asked_for, cursor) {
    identical(asked, archive)
      and at == position
      and asked_for == job
      and if fetch_page called {
        last fetch_page returned page and page.next is not none and cursor == page.next
      } else {
        cursor is none
      }
  }

  // Each page that comes is taken in whole, and only one without a cursor counts as the last.
  claim after fetch_page returned _ { Findings.add_page called }
  claim before Findings.add_page(at, sales, is_last) {
    last fetch_page returned page
      and at == position
      and sales == page.sales
      and is_last == (page.next is none)
      and fetch_page.calls.size == Findings.add_page.calls.size + 1
  }

  // No page is asked for once the idle pages in a row have reached the limit.
  claim before fetch_page(_, _, _, _) { idle_run(pages_taken()) < job.max_idle_pages }

  // It has one last try over all of its pages, and none unless the job allows it.
  claim set_aside.calls.size <= Int(job.allows_last_try)
  claim before fetch_page(has_last_try: is_unspent) {
    is_unspent == (job.allows_last_try and set_aside never called)
  }

  // It goes on until there's a reason to stop, however many pages there are.
  claim fetch_page failed result or match result {
    :not_needed =>
      last fetch_page returned page and page.next is none and last Findings.add_page returned true
    :gave_up(_) => last Findings.add_page returned false
      or is_cursor_repeated()
      or (idle_run(pages_taken()) == job.max_idle_pages
        and last fetch_page returned page
        and page.next is not none)
    :canceled => false
  }

  var cursor: Cursor? = none, used_cursors = Set<Text>()
  var sent = Set<SaleId>(), idle_pages = 0
  var has_last_try = job.allows_last_try
  loop {
    invariant fetch_page.calls.size == Findings.add_page.calls.size
    invariant set_aside.calls.size + Int(has_last_try) == Int(job.allows_last_try)
    invariant every used in used_cursors { cursor == used or fetch_page(cursor: used) called }
    invariant idle_pages == idle_run(pages_taken()) < job.max_idle_pages
    invariant every id: SaleId {
      sent.has(id) == any sales in pages_taken() {
        any sale in sales { sale.spec_id() == id }
      }
    }

    page = fetch_page(archive, position, job, cursor, edit has_last_try) catch ending {
      return ending
    }

    if not Findings.add_page(position, page.sales, is_last: page.next is none) {
      return :gave_up("sent sales that aren't newest first")
    }

    page_added.wake_all()

    next = page.next else return :not_needed
    if not used_cursors.add(next) { return :gave_up("its pages go round in a circle") }

    idle_pages = if remember(edit sent, page.sales) { 0 } else { idle_pages + 1 }
    if idle_pages == job.max_idle_pages {
      return :gave_up("sent nothing new in {idle_pages.with_noun("page", "pages")}")
    }

    cursor = next
  }
}

// Adds a page's sales to those that its archive has sent. Returns true if any of them is new.
fn remember(edit sent: Set<SaleId>, sales: [Sale]) -> Bool {
  claim result == any sale in sales { not (old sent).has(sale.spec_id()) }
  claim every id: SaleId {
    sent.has(id) == ((old sent).has(id) or any sale in sales { sale.spec_id() == id })
  }

  var has_new = false
  for sale in sales {
    if sent.add(sale.id()) { has_new = true }
  }

  has_new
}

// Whether the latest page points to one that was asked for already.
spec fn is_cursor_repeated() -> Bool {
  last fetch_page returned page and page.next is not none and fetch_page(cursor: page.next) called
}

// The sales of each page that this archive has sent.
spec fn pages_taken() -> [[Sale]] { Findings.add_page.calls.map(call => call.args.sales) }

// How many idle pages these end with. A page is idle if an earlier one had each of its sales.
spec fn idle_run(pages: [[Sale]]) -> Int {
  latest = pages.last() else return 0
  earlier = pages[..pages.size - 1]
  is_idle = every sale in latest {
    any page in earlier {
      any other in page { is_one_lot(other, sale) }
    }
  }

  if is_idle { idle_run(earlier) + 1 } else { 0 }
}
