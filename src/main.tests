// These tests run the real main against fake archives, on a simulated network and clock.
import sim
import unix
import server/scenarios { FakeResponse, Peers, run_command, start_command, wait }
import ./archives { Cursor }
import ./sales { Sale }
import ./samples { Day, Lot, Spelling, newest_of_all, stock, unsold }
import ./scenes/command { accounts, arguments, as_printed, days, printed, scene, search }
import ./scenes/fake_archives {
  FakeArchives, add_archive, asked_at, busy_for, page_reply, page_size, sold_on, status_404,
}

with scenarios, Peers = FakeArchives {}

// ## Stopping

test "an interrupt prints what was found, and names just the archives that were unfinished" {
  scene(() => {
    add_archive("done", sold_on([20]))
    add_archive("dropped", sold_on([2, 1, 1]))
    add_archive("waiting", sold_on([30, 29, 28]), replies: [(1, busy_for(3600))])
    add_archive("silent", sold_on([31]), delay_ms: 9000)
    process = start_command(arguments("-n 3"))
    wait(2s)

    (signal, exit_code) = each((unix.SignalKind.int, 130), (:term, 143), (:hup, 129))
    process.signal(signal)
    expect process.wait_for_exit(1s) == exit_code
    expect days(process.stdout()) == [30, 29, 20]
    expect process.stderr().lines()[1..] == [
      "Unfinished: waiting (read back to 2026-01-29): interrupted",
      "Unfinished: silent: interrupted",
      "Found 3 of 3 comparables. The list may be missing sales.",
    ]
  })
}

test "output that's lost isn't taken for success" {
  scene(() => {
    add_archive("north", sold_on([9]), delay_ms: 1000)
    process = start_command(arguments(""), has_piped_output: true)
    process.close_output()
    expect process.wait_for_exit(5s) == 3
    expect process.stderr().contains("output was lost") and process.stderr().contains("Found 1 of")
  })
}

// ## Against the model

// The cursor of each request that an archive gets if it's never ruled out, the number of the one
// that's its last try, and how many of its pages come.
fn requests_due(pages: Int, refused: [Int], attempts: Int) -> (List<Text?>, Int?, Int) {
  var cursors = List<Text?>(), last_try: Int? = none, page = 0, failures = 0
  while page < pages {
    is_refused = refused.has(cursors.size)
    cursors.push(if page == 0 { none } else { "{page}-{page_size * page}" })
    if not is_refused {
      page += 1
      failures = 0
      continue
    }

    failures += 1
    if failures < attempts { continue }
    if last_try is not none { break }
    last_try = cursors.size
  }

  (cursors, last_try, page)
}

test "with last tries, the requests and the list are the model's, whoever is slow or refuses" (
  a: [(Day, Lot)],
  b: [(Day, Lot)],
  c: [(Day, Lot)],
) {
  scene(() => {
    stocks = [stock(a), stock(b), stock(c)]
    for position, sales in stocks {
      refused = List.filled_by(Sim.below(6), _ => Sim.below(6))
      add_archive(
        "a{position}",
        sales,
        delay_ms: Sim.below(3000),
        replies: refused.map(at => (at, busy_for(at))),
      )
    }

    wanted = 1 + Sim.below(20)
    attempts = 1 + Sim.below(2)
    limits = "--attempts {attempts} --idle-pages {a.size + b.size + c.size + 1}"
    run = search("-n {wanted} {limits} --last-try")

    var sent = List<List<Sale>>(), usual = List<Moment>(), last_tries = List<Moment>()
    for name, archive in Peers.by_name {
      pages = max(archive.sales.size.ceil_div(page_size), 1)
      (cursors, last_try, pages_sent) = requests_due(pages, archive.replies.keys(), attempts)
      sent.push(archive.sales.first_items(page_size * pages_sent))

      // It may be ruled out at any point, but then it isn't unfinished.
      times = archive.asked_at
      expect archive.asked_for == cursors.first_items(times.size)
      if run.stderr.contains("Unfinished: {name}") { expect times.size == cursors.size }

      for at in 1..times.size {
        if archive.replies.has(at - 1) { expect times[at] - times[at - 1] >= 1s * (at - 1) }
      }

      usual.extend(times.first_items(last_try else times.size))
      tries = run.stderr.count("Trying {name} one last time")
      if last_try is some(at) and at < times.size {
        expect tries == 1
        last_tries.push(times[at])
      } else {
        expect tries == 0
      }
    }

    expect last_tries.all(last => usual.all(other => other <= last))
    expect printed(run.stdout) == newest_of_all(sent, wanted).map(as_printed)
    expect run.exit_code == if run.stderr.contains("Unfinished") { 1 } else { 0 }
    expect run.exit_code == 1 or newest_of_all(sent, wanted) == newest_of_all(stocks, wanted)
  })
}

// An archive's answer to one request: an empty page, or a refusal that asks for a delay.
data Answer { delay: Delay?, is_slow: Bool }

table Delay | seconds: Int {
  nothing   | 0
  usual     | 8
  just_long | 9
  long      | 20
  hour      | 3600
}

// `holds` has the start and end of each span in which the archive holds up the last tries.
data Timeline { requests: List<Duration> = [], holds: List<(Duration, Duration)> = [] }

// What happens to an archive that has two attempts at each page, and is never ruled out. Each reply
// is its time in coming, and the delay that it asks for. `holds` are those of all the archives.
fn timeline(replies: [(Duration, Delay?)], holds: [(Duration, Duration)]) -> Timeline {
  var line = Timeline {}, now = 0s, failures = 0, was_set_aside = false
  for (latency, refusal) in replies {
    line.requests.push(now)
    if not was_set_aside { line.holds.push((now, now + latency)) }
    now += latency

    asked = refusal else {
      failures = 0
      continue
    }

    delay = 1s * asked.seconds
    failures += 1
    if failures == 1 {
      pause = max(delay, 500ms)
      if pause <= 8s and not was_set_aside { line.holds.push((now, now + pause)) }
      now += pause
    } else {
      if was_set_aside { break }
      was_set_aside = true

      var due = now
      while holds.first_where(((start, end)) => start <= due < end) is some((_, end)) { due = end }
      now = max(due, now + delay)
    }
  }

  line
}

test "each request comes just when it's due, whatever the archives' delays and last tries" (
  a: [Answer],
  b: [Answer],
  c: [Answer],
) {
  scene(() => {
    var scripts = List<List<(Duration, Delay?)>>()
    for position, drawn in [a, b, c] {
      answers = drawn.first_items(6) + [Answer { delay: none, is_slow: false }]
      var script = List<(Duration, Delay?)>(), replies = List<(Int, FakeResponse)>()
      for at, Answer { delay, is_slow } in answers {
        // The first replies are staggered, so that no two archives' holds start or end together.
        delay_ms = (if is_slow { 5000 } else { 500 }) + (if at == 0 { 150 * position } else { 0 })
        next: Cursor? = if at + 1 < answers.size { "c{at}" } else { none }
        reply = if delay is some(asked) { busy_for(asked.seconds) } else { page_reply([], next) }
        replies.push((at, FakeResponse { ..reply, delay_ms }))
        script.push((1ms * delay_ms, delay))
      }

      add_archive("a{position}", replies: replies)
      scripts.push(script)
    }

    start = Clock.now()
    process = start_command(arguments("--attempts 2 --last-try"))
    _ = process.wait_for_exit(24h)

    // No archive's holds depend on another's.
    holds = scripts.flat_map(script => timeline(script, []).holds)
    for position, script in scripts {
      (times, due) = (asked_at("a{position}"), timeline(script, holds).requests)
      expect times.size == due.size

      // A fake's `delay_ms` may be off by a millisecond or two, either way.
      for at, moment in times { expect due[at] - 50ms < moment - start < due[at] + 50ms }
    }
  })
}

test "whenever it's interrupted, it prints what it had, and names each archive that has better" (
  a: [(Day, Lot)],
  b: [(Day, Lot)],
  c: [(Day, Lot)],
) {
  scene(() => {
    // Each reply takes a whole number of seconds, and the interrupt comes between two of those.
    stocks = [stock(a), stock(b), stock(c)]
    seconds = Sim.below(6)
    var sent = List<List<Sale>>()
    for position, sales in stocks {
      seconds_per_page = 1 + Sim.below(3)
      add_archive("a{position}", sales, delay_ms: 1000 * seconds_per_page)
      sent.push(sales.first_items(page_size * (seconds / seconds_per_page)))
    }

    wanted = 1 + Sim.below(8)
    process = start_command(arguments("-n {wanted}"))
    wait(1s * seconds + 500ms)
    was_running = process.exit_code() is none
    if was_running { process.signal(:int) }
    expect process.wait_for_exit(1s) == if was_running { 130 } else { 0 }

    shown = printed(process.stdout())
    expect shown == newest_of_all(sent, wanted).map(as_printed)
    expect process.stderr().contains("Unfinished") == was_running
    for listing in newest_of_all(stocks, wanted) {
      expect shown.has(as_printed(listing))
        or process.stderr().contains("Unfinished: a{listing.archive}")
    }
  })
}

test "whatever fails, a sale is only missing if its archive is named" {
  scene(() => {
    stocks = [
      stock([(4, 1), (3, 1), (3, 2), (2, 1), (1, 1)]),
      stock([(4, 2), (4, 1), (3, 3), (3, 2), (3, 4), (1, 2)]),
      stock([(4, 3), (3, 4), (2, 2), (1, 3)]),
    ]
    for position, sales in stocks { add_archive("a{position}", sales) }

    // A command that's killed has no chance to print.
    command = arguments("-n 7 --attempts {each("1", "3", "1 --last-try")}")
    run = simulate(except: [:crash, :power_loss], () => run_command(command))

    // The faults include a table or a summary that can't be written.
    if run.stderr.contains("output was lost") or not run.stderr.contains("Found ") {
      expect run.exit_code == 3
      return
    }

    best = newest_of_all(stocks, 7)
    expect run.exit_code == if run.stderr.contains("Unfinished") { 1 } else { 0 }
    if run.exit_code == 0 { expect printed(run.stdout) == best.map(as_printed) }
    for listing in best {
      expect printed(run.stdout).has(as_printed(listing))
        or run.stderr.contains("Unfinished: a{listing.archive}")
    }
  })
}

test "a summary that's lost isn't taken for one that was given" {
  scene(() => {
    add_archive("north", sold_on([9]))
    command = arguments("")
    run = simulate(replay: "error(Stderr.write, 1, failed(other))", () => run_command(command))
    expect run.exit_code == 3 and days(run.stdout) == [9]
  })
}

// ## Choosing sales, against the model

// One archive's copy of a sale. Most should qualify, so that lists fill up.
data Copied { day: Day, lot: Lot, kind: Kind, spelling: Spelling }

table Kind  | title: Str         | is_sold: Bool | is_after: Bool {
  plain     | "Vase"             | true          | false
  cameo     | "Cameo vase"       | true          | false
  afternoon | "Afternoon vase"   | true          | false
  imitation | "Vase, AFTER Daum" | true          | true
  passed    | "Urn"              | false         | false
  both      | "Urn after Daum"   | false         | true
}

// A strike that's copied from a row with this spelling, with one space after its date or two.
data Struck { day: Day, lot: Lot, spelling: Spelling, is_padded: Bool }

fn Struck.typed(self) -> Text {
  gap = if @is_padded { "  " } else { " " }
  "2026-01-0{@day}{gap}{@spelling.label}{@lot}"
}

data Choices { since: Day?, as_of: Day?, strikes: FewStrikes, has_without: Bool }
type FewStrikes = List<Struck> where it.size <= 3

fn Choices.options(self) -> Text {
  var options = if @has_without { "--without after" } else { "" }
  if @since is some(day) { options.add(" --since 2026-01-0{day}") }
  if @as_of is some(day) { options.add(" --as-of 2026-01-0{day}") }
  for strike in @strikes { options.add(" --strike '{strike.typed()}'") }
  options
}

fn Choices.are_refused(self) -> Bool { (@since else 1) > (@as_of else 4) }

fn Choices.reason(self, copied: Copied) -> Str? {
  if @strikes.any(strike => strike.day == copied.day and strike.lot == copied.lot) {
    return "struck"
  }

  if not copied.kind.is_sold { return "unsold" }
  if @has_without and copied.kind.is_after { `has "after"` } else { none }
}

fn Copied.as_sale(self) -> Sale {
  one = Sale { ..@spelling.sale(@day, @lot), title: @kind.title }
  if @kind.is_sold { one } else { unsold(one) }
}

// Goes down all the copies in the list's order until the list is full. Returns the list, as
// `printed` gives it, and the lines of `accounts`.
fn sift(stocks: [List<Copied>], choices: Choices, wanted: Int) -> (List<Text>, List<Text>) {
  if choices.are_refused() { return ([], []) }

  var all = List<(Int, Copied)>()
  for archive, copies in stocks { all.append(copies.map(copied => (archive, copied))) }

  var list = Map<(Int, Int), Text>(), lines = Map<(Int, Int), Text>()
  for (archive, copied) in all.sorted_by(((_, copied)) => -copied.day) {
    Copied { day, lot, kind, spelling } = copied
    if list.size == wanted { break }
    if day < (choices.since else 1) or day > (choices.as_of else 4) { continue }

    if choices.reason(copied) is some(reason) {
      line = "Left out ({reason}): 2026-01-0{day} {spelling.label}{lot}: {kind.title}"
      _ = lines.get_or_insert((day, lot), line)
    } else {
      _ = list.get_or_insert((day, lot), "2026-01-0{day} {lot} a{archive}")
    }
  }

  lines.retain((key, _) => not list.has(key))
  unused = choices.strikes.filter(strike => not lines.has((strike.day, strike.lot)))
  (list.values(), lines.values() + unused.map(strike => "Unused strike: {strike.typed()}"))
}

test "the list and the record are the model's, however the pages are cut and whoever is slow" (
  a: [Copied],
  b: [Copied],
  c: [Copied],
  choices: Choices,
) {
  scene(() => {
    stocks = [a, b, c].map(copies => copies.sorted_by(copied => -copied.day))
    for position, copies in stocks {
      // An archive may heed `until`, or not.
      latest = if Sim.below(2) == 0 { choices.as_of else 4 } else { 4 }
      add_archive(
        "a{position}",
        copies.filter(copied => copied.day <= latest).map(copied => copied.as_sale()),
        page_sizes: List.filled_by(Sim.below(8), _ => Sim.below(4)),
        delay_ms: Sim.below(3000),
      )
    }

    wanted = 1 + Sim.below(8)
    run = search("-n {wanted} --idle-pages {a.size + b.size + c.size + 8} {choices.options()}")
    expect run.exit_code == if choices.are_refused() { 2 } else { 0 }
    expect (printed(run.stdout), accounts(run.stderr)) == sift(stocks, choices, wanted)
  })
}

test "when archives fail partway, the list and the record are the model's for what they sent" (
  a: [Copied],
  b: [Copied],
  choices: Choices,
) {
  scene(() => {
    var sent = List<List<Copied>>()
    for position, drawn in [a, b] {
      copies = drawn.sorted_by(copied => -copied.day)
      pages = Sim.below(5)
      sent.push(copies.first_items(page_size * pages))
      add_archive(
        "a{position}",
        copies.map(copied => copied.as_sale()),
        delay_ms: Sim.below(3000),
        replies: [(pages, status_404)],
      )
    }

    wanted = 1 + Sim.below(8)
    run = search("-n {wanted} {choices.options()}")
    shown = (printed(run.stdout), accounts(run.stderr))
    expect shown == sift(sent, choices, wanted)

    // Nothing that wasn't sent matters, unless an archive is named.
    stocks = [a, b].map(copies => copies.sorted_by(copied => -copied.day))
    expect run.stderr.contains("Unfinished: ") or shown == sift(stocks, choices, wanted)
  })
}
