// Drawn searches with last tries, against plain models of the requests that they should make.
import sim
import server/scenarios { FakeResponse, Peers, start_command }
import ../archives { Cursor }
import ../sales { Sale }
import ../samples { Day, Lot, newest_of_all, stock }
import ./command { arguments, as_printed, printed, scene, search }
import ./fake_archives { FakeArchives, add_archive, asked_at, busy_for, page_reply, page_size }

with scenarios, Peers = FakeArchives {}

// ## Which pages are asked for

// The cursor of each request that an archive gets if it's never ruled out, the number of the one
// that's its last try, and how many of its pages come.
fn requests_due(pages: Int, refused: [Int], attempts: Int) -> (List<Text?>, Int?, Int) {
  var cursors = List<Text?>(), last_try: Int? = none, page = 0, failures = 0
  while page < pages {
    is_refused = refused.has(cursors.size)
    cursors.push(if page == 0 { none } else { "{page}-{page_size * page}" })
    if not is_refused {
      page += 1
      failures = 0
      continue
    }

    failures += 1
    if failures < attempts { continue }
    if last_try is not none { break }
    last_try = cursors.size
  }

  (cursors, last_try, page)
}

test "with last tries, the requests and the list are the model's, whoever is slow or refuses" (
  a: [(Day, Lot)],
  b: [(Day, Lot)],
  c: [(Day, Lot)],
) {
  scene(() => {
    stocks = [stock(a), stock(b), stock(c)]
    for position, sales in stocks {
      refused = List.filled_by(Sim.below(6), _ => Sim.below(6))
      add_archive(
        "a{position}",
        sales,
        delay_ms: Sim.below(3000),
        replies: refused.map(at => (at, busy_for(at))),
      )
    }

    wanted = 1 + Sim.below(20)
    attempts = 1 + Sim.below(2)
    limits = "--attempts {attempts} --idle-pages {a.size + b.size + c.size + 1}"
    run = search("-n {wanted} {limits} --last-try")

    var sent = List<List<Sale>>(), usual = List<Moment>(), last_tries = List<Moment>()
    for name, archive in Peers.by_name {
      pages = max(archive.sales.size.ceil_div(page_size), 1)
      (cursors, last_try, pages_sent) = requests_due(pages, archive.replies.keys(), attempts)
      sent.push(archive.sales.first_items(page_size * pages_sent))

      // It may be ruled out at any point, but then it isn't unfinished.
      times = archive.asked_at
      expect archive.asked_for == cursors.first_items(times.size)
      if run.stderr.contains("Unfinished: {name}") { expect times.size == cursors.size }

      for at in 1..times.size {
        if archive.replies.has(at - 1) { expect times[at] - times[at - 1] >= 1s * (at - 1) }
      }

      usual.extend(times.first_items(last_try else times.size))
      tries = run.stderr.count("Trying {name} one last time")
      if last_try is some(at) and at < times.size {
        expect tries == 1
        last_tries.push(times[at])
      } else {
        expect tries == 0
      }
    }

    expect last_tries.all(last => usual.all(other => other <= last))
    expect printed(run.stdout) == newest_of_all(sent, wanted).map(as_printed)
    expect run.exit_code == if run.stderr.contains("Unfinished") { 1 } else { 0 }
    expect run.exit_code == 1 or newest_of_all(sent, wanted) == newest_of_all(stocks, wanted)
  })
}

// ## When they are asked for

// An archive's answer to one request: an empty page, or a refusal that asks for a delay.
data Answer { delay: Delay?, is_slow: Bool }

table Delay | seconds: Int {
  nothing   | 0
  usual     | 8
  just_long | 9
  long      | 20
  hour      | 3600
}

// `holds` has the start and end of each span in which the archive holds up the last tries.
data Timeline { requests: List<Duration> = [], holds: List<(Duration, Duration)> = [] }

// What happens to an archive that has two attempts at each page, and is never ruled out. Each reply
// is its time in coming, and the delay that it asks for. `holds` are those of all the archives.
fn timeline(replies: [(Duration, Delay?)], holds: [(Duration, Duration)]) -> Timeline {
  var line = Timeline {}, now = 0s, failures = 0, was_set_aside = false
  for (latency, refusal) in replies {
    line.requests.push(now)
    if not was_set_aside { line.holds.push((now, now + latency)) }
    now += latency

    asked = refusal else {
      failures = 0
      continue
    }

    delay = 1s * asked.seconds
    failures += 1
    if failures == 1 {
      pause = max(delay, 500ms)
      if pause <= 8s and not was_set_aside { line.holds.push((now, now + pause)) }
      now += pause
    } else {
      if was_set_aside { break }
      was_set_aside = true

      var due = now
      while holds.first_where(((start, end)) => start <= due < end) is some((_, end)) { due = end }
      now = max(due, now + delay)
    }
  }

  line
}

test "each request comes just when it's due, whatever the archives' delays and last tries" (
  a: [Answer],
  b: [Answer],
  c: [Answer],
) {
  scene(() => {
    var scripts = List<List<(Duration, Delay?)>>()
    for position, drawn in [a, b, c] {
      answers = drawn.first_items(6) + [Answer { delay: none, is_slow: false }]
      var script = List<(Duration, Delay?)>(), replies = List<(Int, FakeResponse)>()
      for at, Answer { delay, is_slow } in answers {
        // The first replies are staggered, so that no two archives' holds start or end together.
        delay_ms = (if is_slow { 5000 } else { 500 }) + (if at == 0 { 150 * position } else { 0 })
        next: Cursor? = if at + 1 < answers.size { "c{at}" } else { none }
        reply = if delay is some(asked) { busy_for(asked.seconds) } else { page_reply([], next) }
        replies.push((at, FakeResponse { ..reply, delay_ms }))
        script.push((1ms * delay_ms, delay))
      }

      add_archive("a{position}", replies: replies)
      scripts.push(script)
    }

    start = Clock.now()
    process = start_command(arguments("--attempts 2 --last-try"))
    _ = process.wait_for_exit(24h)

    // No archive's holds depend on another's.
    holds = scripts.flat_map(script => timeline(script, []).holds)
    for position, script in scripts {
      (times, due) = (asked_at("a{position}"), timeline(script, holds).requests)
      expect times.size == due.size

      // A fake's `delay_ms` may be off by a millisecond or two, either way.
      for at, moment in times { expect due[at] - 50ms < moment - start < due[at] + 50ms }
    }
  })
}
