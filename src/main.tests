// These tests run the real main against fake archives, on a simulated network and clock.
import sim
import time
import unix
import server/scenarios { FakeResponse, Peers, run_command, set_peer, start_command, wait }
import ./archives { Cursor }
import ./sales { Sale }
import ./samples { Day, Lot, Spelling, glass, newest_of_all, stock, unsold }
import ./scenes/command { accounts, arguments, as_printed, days, lots, printed, scene, search }
import ./scenes/fake_archives {
  FakeArchives, add_archive, asked_at, asked_for, busy_for, failing, in_turn, page_reply, page_size,
  pauses, same_page, sold_on, status_404, status_500,
}

with scenarios, Peers = FakeArchives {}

// ## Retries

test "a delay is honored while the others carry on" {
  scene(() => {
    add_archive("busy", sold_on([30, 29, 28]), replies: [(1, busy_for(120))])
    add_archive("free", sold_on([9, 8, 7, 6, 5, 4]), delay_ms: 1000)
    run = search("")
    expect run.exit_code == 0 and days(run.stdout) == [30, 29, 28, 9, 8, 7, 6, 5, 4]
    expect run.stderr.lines()[0] == "Retrying busy in 120s: responded with status 429"

    busy = asked_at("busy")
    expect busy.size == 3 and 120s <= busy[2] - busy[1] < 121s
    expect asked_at("free")[2] - busy[0] < 3s
  })
}

test "a delay is honored even if a proxy adds one of its own" {
  scene(() => {
    values: List<Text> = each(["1", "120"], ["soon", "120"], ["120, 120"])
    busy = FakeResponse { status: 429, headers: values.map(value => ("retry-after", value)) }
    add_archive("busy", sold_on([9]), replies: [(0, busy)])
    expect search("").exit_code == 0
    expect pauses("busy") == [120s]
  })
}

test "a delay is honored in any of its forms, and one that can't be read counts as 60 s" {
  scene(() => {
    (retry_after, pause) = each(
      ("3s", 3s),
      ("Wed, 06 Jan 2027 10:00:03 UTC", 3s),
      ("Wed, 06 Jan 2027 10:00:03 +0000", 3s),
      ("soon", 60s),
      ("-1", 60s),
      ("", 500ms),
    )
    busy = FakeResponse {
      status: 429,
      headers: [("date", "Wed, 06 Jan 2027 10:00:00 GMT"), ("retry-after", retry_after)],
    }

    add_archive("busy", sold_on([9]), replies: [(0, busy)])
    expect search("").exit_code == 0
    expect pauses("busy") == [pause]
  })
}

test "however many archives are waiting, the next one isn't held up" {
  scene(() => {
    for number in 0..40 {
      add_archive("busy{number}", sold_on([1]), replies: [(0, busy_for(120))])
    }

    add_archive("free", sold_on([9, 8, 7]))
    start = Clock.now()
    expect search("").exit_code == 0
    expect asked_at("free")[1] - start < 2s and Clock.now() - start < 123s
  })
}

test "a delay that's given as a date lasts until then, even if the reply has no Date" {
  scene(() => {
    until = Moment.from_seconds(Clock.now().seconds() + 600)
    busy = FakeResponse {
      status: 503,
      headers: [("retry-after", time.format_http(until))],
      delay_ms: 4000,
    }

    add_archive("busy", sold_on([9, 8, 7]), delay_ms: 5000, replies: [(1, busy)])
    expect days(search("").stdout) == [9, 8, 7]
    expect until <= asked_at("busy")[2] < until + 1s
  })
}

test "a source that keeps timing out is given up on, and its earlier pages are kept" {
  scene(() => {
    late = FakeResponse { delay_ms: 60_000 }
    add_archive("stuck", sold_on([9, 7, 5]), replies: [(1, late), (2, late), (3, late)])
    add_archive("fine", sold_on([8, 6]))
    run = search("--attempts 3 --timeout 2s")
    expect run.exit_code == 1 and days(run.stdout) == [9, 8, 7, 6]
    expect run.stderr.lines() == [
      "Retrying stuck in 500ms: timed out",
      "Retrying stuck in 1s: timed out",
      "Unfinished: stuck (read back to 2026-01-07): timed out, after 3 attempts",
      "Found 4 of 10 comparables. The list may be missing sales.",
    ]
    expect asked_at("stuck").size == 4
  })
}

test "the pause doubles from half a second to 8 s, and starts again with each page" {
  scene(() => {
    add_archive("shaky", sold_on([3, 2, 1]), replies: failing([0, 1, 2, 3, 4, 5, 6, 8]))
    expect search("--attempts 8").exit_code == 0
    expect pauses("shaky") == [500ms, 1s, 2s, 4s, 8s, 8s, 8s, 0s, 500ms]
  })
}

test "the pause is the longer of the usual one and the one that's asked for" {
  scene(() => {
    add_archive("busy", sold_on([1]), replies: in_turn([busy_for(0), busy_for(30), busy_for(1)]))
    expect search("").exit_code == 0
    expect pauses("busy") == [500ms, 30s, 2s]
  })
}

test "each page gets its own attempts" {
  scene(() => {
    add_archive("shaky", sold_on([6, 5, 4, 3, 2, 1]), replies: failing([0, 2, 4]))
    run = search("--attempts 2")
    expect run.exit_code == 0 and days(run.stdout) == [6, 5, 4, 3, 2, 1]
  })
}

test "a reply may take 10 s by default" {
  scene(() => {
    add_archive("late", sold_on([9]), replies: [(0, FakeResponse { delay_ms: 60_000 })])
    expect search("").exit_code == 0
    expect 10s < asked_at("late")[1] - asked_at("late")[0] < 11s
  })
}

test "an archive that never works doesn't keep the command running" {
  scene(() => {
    add_archive("dead", sold_on([9]))
    set_peer("dead", each(:down, :drop, :stall, :status(429), :status(503)))
    run = search("")
    expect run.exit_code == 1 and run.stdout == ""
    expect run.stderr.contains("Unfinished: dead: ") and run.stderr.contains("after 5 attempts")
  })
}

test "an archive that can't be reached is retried, and the summary says that sales may be missing" {
  scene(() => {
    add_archive("x", sold_on([9]))
    set_peer("x", :down)
    (options, message) = each(
      ("--attempts 3", "Retrying x in 1s"),
      ("-n 1 --attempts 1", "Found 0 of 1 comparable. The list may be missing sales."),
    )
    run = search(options)
    expect run.exit_code == 1 and run.stdout == "" and run.stderr.contains(message)
  })
}

// ## Dropping an archive in the middle of a wait

test "an archive that can't improve the list isn't waited for" {
  scene(() => {
    holdup = each(busy_for(3600), FakeResponse { delay_ms: 9000 })
    add_archive("old", sold_on([3, 2, 1]), replies: [(1, holdup)])

    // The page that rules it out may be the last, or not.
    add_archive("new", sold_on([9, 8, 7, 6, 5].first_items(each(3, 5))), delay_ms: 1000)
    start = Clock.now()
    run = search("-n 3")
    expect Clock.now() - start < 3s
    expect run.exit_code == 0 and days(run.stdout) == [9, 8, 7]
    expect asked_at("old").size == 2
  })
}

test "an archive that still can is waited for, however long it asks" {
  scene(() => {
    delay = each(1h, 72h)
    add_archive("busy", sold_on([30, 29, 28]), replies: [(1, busy_for(delay.seconds()))])
    add_archive("free", sold_on([9, 8, 7]), delay_ms: 1000)
    process = start_command(arguments("-n 3"))
    expect process.wait_for_exit(delay + 1m) == 0 and days(process.stdout()) == [30, 29, 28]
    expect asked_at("busy")[2] - asked_at("busy")[1] >= delay
  })
}

// ## Stopping

test "an interrupt prints what was found, and names just the archives that were unfinished" {
  scene(() => {
    add_archive("done", sold_on([20]))
    add_archive("dropped", sold_on([2, 1, 1]))
    add_archive("waiting", sold_on([30, 29, 28]), replies: [(1, busy_for(3600))])
    add_archive("silent", sold_on([31]), delay_ms: 9000)
    process = start_command(arguments("-n 3"))
    wait(2s)

    (signal, exit_code) = each((unix.SignalKind.int, 130), (:term, 143), (:hup, 129))
    process.signal(signal)
    expect process.wait_for_exit(1s) == exit_code
    expect days(process.stdout()) == [30, 29, 20]
    expect process.stderr().lines()[1..] == [
      "Unfinished: waiting (read back to 2026-01-29): interrupted",
      "Unfinished: silent: interrupted",
      "Found 3 of 3 comparables. The list may be missing sales.",
    ]
  })
}

test "output that's lost isn't taken for success" {
  scene(() => {
    add_archive("north", sold_on([9]), delay_ms: 1000)
    process = start_command(arguments(""), has_piped_output: true)
    process.close_output()
    expect process.wait_for_exit(5s) == 3
    expect process.stderr().contains("output was lost") and process.stderr().contains("Found 1 of")
  })
}

// ## The last try

// Adds a, which has three pages of one sale and refuses the requests that have these numbers, and
// b, which takes 2 s to send the newest sale of all.
fn add_shaky_and_slow(refused: [Int], last_refusal: FakeResponse = status_500) {
  add_archive(
    "a",
    [(1, "09"), (2, "07"), (3, "05")].map(((lot, month)) => glass(lot, "2026-{month}-01", "Vase")),
    page_sizes: [1, 1],
    replies: refused.map(at => (at, if at == refused.last() { last_refusal } else { status_500 })),
  )

  add_archive("b", [glass(4, "2026-10-01", "Vase")], delay_ms: 2000)
}

test "an archive that's set aside is asked again as soon as the others are done, and carries on" {
  scene(() => {
    add_shaky_and_slow([1, 2])
    run = search("--attempts 2 --last-try")
    expect run.exit_code == 0 and lots(run.stdout) == ["4 b", "1 a", "2 a", "3 a"]
    expect asked_for("a") == [none, "1-1", "1-1", "1-1", "2-2"]
    expect 2s <= asked_at("a")[3] - asked_at("b")[0] < 2100ms
    expect run.stderr.lines() == [
      "Retrying a in 500ms: responded with status 500",
      "Trying a one last time",
      "Found 4 of 10 comparables. The archives have no more.",
    ]
  })
}

test "there's no last try without the option" {
  scene(() => {
    add_shaky_and_slow([1, 2])
    run = search("--attempts 2")
    expect run.exit_code == 1 and lots(run.stdout) == ["4 b", "1 a"] and asked_at("a").size == 3
  })
}

test "an archive that's ruled out while it's set aside gets no last try, and isn't waited for" {
  scene(() => {
    add_shaky_and_slow([1, 2], last_refusal: each(status_500, busy_for(3600)))
    start = Clock.now()
    run = search("--attempts 2 --last-try -n 2")
    expect Clock.now() - start < 3s
    expect run.exit_code == 0 and lots(run.stdout) == ["4 b", "1 a"] and asked_at("a").size == 3
    expect run.stderr.lines() == [
      "Retrying a in 500ms: responded with status 500",
      "Found 2 of 2 comparables. No archive has a newer one.",
    ]
  })
}

test "after its last try, an archive has the usual attempts and isn't set aside again" {
  scene(() => {
    add_shaky_and_slow([1, 2, 4, 5, 6])
    run = search("--attempts 2 --last-try")
    expect run.exit_code == 1 and lots(run.stdout) == ["4 b", "1 a", "2 a"]
    expect asked_at("a").size == 6
    expect run.stderr.lines() == [
      "Retrying a in 500ms: responded with status 500",
      "Trying a one last time",
      "Retrying a in 500ms: responded with status 500",
      "Unfinished: a (read back to 2026-07-01): responded with status 500, after 2 attempts",
      "Found 3 of 10 comparables. The list may be missing sales.",
    ]
  })
}

test "each archive that can't be reached has one more attempt counted, but only with the option" {
  scene(() => {
    (names, options, tries, ending) = each(
      ("x", "--attempts 1 --last-try", 1, "after 2 attempts"),
      ("x", "--attempts 2 --last-try", 1, "after 3 attempts"),
      ("x y", "--attempts 1 --last-try", 1, "after 2 attempts"),
      ("x", "--attempts 1", 0, "after 1 attempt"),
    )
    for name in names.words() {
      add_archive(name, sold_on([9]))
      set_peer(name, :down)
    }

    run = search(options)
    expect run.exit_code == 1 and run.stdout == ""
    for name in names.words() {
      expect run.stderr.count("Trying {name} one last time\n") == tries
      expect run.stderr.lines()
        .any(line => line.starts_with("Unfinished: {name}: ") and line.ends_with(ending))
    }
  })
}

test "a last try that fails ends its archive as a final attempt does" {
  scene(() => {
    (reply, reason) = each(
      (busy_for(3600), "responded with status 429, after 2 attempts"),
      (status_404, "responded with status 404"),
    )
    add_archive("a", sold_on([9]), replies: [(0, status_500), (1, reply)])
    expect search("--attempts 1 --last-try").stderr.lines()[..2]
      == ["Trying a one last time", "Unfinished: a: {reason}"]
    expect pauses("a") == [0s]
  })
}

test "an archive that ends for any other reason gets no last try" {
  scene(() => {
    add_archive("gone", sold_on([9]), replies: [(0, status_500), (1, status_404)])
    add_archive("stuck", replies: [(0, same_page), (1, same_page)])
    add_archive("jumbled", sold_on([4, 5]))
    add_archive("idle", page_sizes: List.filled(9, 0))
    run = search("--attempts 2 --idle-pages 3 --last-try")
    expect run.stderr.count("Unfinished: ") == 4 and not run.stderr.contains("Trying")
    expect ["gone", "stuck", "jumbled", "idle"].map(name => asked_at(name).size) == [2, 2, 1, 3]
  })
}

test "the idle pages and the cursors from before a last try still count" {
  scene(() => {
    (next, reason) =
      each(("d", "sent nothing new in 2 pages"), ("c", "its pages go round in a circle"))
    pages = ["c", next].map(cursor => page_reply([], cursor))
    add_archive("a", replies: [(0, pages[0]), (1, status_500), (2, pages[1])])
    expect search("--attempts 1 --idle-pages 2 --last-try").stderr.lines()[..2]
      == ["Trying a one last time", "Unfinished: a: {reason}"]
  })
}

test "the last tries wait for an archive that's being retried, and not for each other" {
  scene(() => {
    for name in ["a", "b"] {
      add_archive(name, sold_on([9, 8, 7]), delay_ms: 5000, replies: failing([0, 1]))
    }

    add_archive("busy", sold_on([6]), replies: [(0, busy_for(8))])
    expect search("--attempts 2 --last-try").exit_code == 0
    for name in ["a", "b"] { expect 0s <= asked_at(name)[2] - asked_at("busy")[1] < 100ms }
  })
}

test "a last try waits for another archive's pause of 8 s, but not for a longer one" {
  scene(() => {
    seconds = each(3600, 9, 8)
    add_archive("a", [1, 2].map(lot => glass(lot, "2026-11-20", "Vase")), replies: failing([0, 1]))

    old_sale = glass(3, "2020-01-01", "Vase")
    add_archive("b", [old_sale], page_sizes: [1, 0], replies: [(1, busy_for(seconds))])

    process = start_command(arguments("-n 2 --attempts 2 --last-try"))
    wait(if seconds == 8 { 9s } else { 2s })
    expect process.exit_code() == 0 and lots(process.stdout()) == ["1 a", "2 a"]
    expect asked_at("a").size == 3 and asked_at("b").size == if seconds == 8 { 3 } else { 2 }
    expect asked_at("b").all(at => at < asked_at("a")[2])
  })
}

test "a last try waits for what's left of its archive's delay, and holds up no other" {
  scene(() => {
    (seconds, is_left) = each((2, false), (6, true), (120, true))
    add_archive("busy", sold_on([9]), replies: [(0, busy_for(seconds))])
    add_archive("shaky", sold_on([8, 7, 6]), delay_ms: 3000, replies: [(0, status_500)])
    add_archive("slow", sold_on([5]), delay_ms: 5000)
    run = search("--attempts 1 --last-try")
    expect run.exit_code == 0 and days(run.stdout) == [9, 8, 7, 6, 5]

    due = max(1s * seconds, 5s)
    expect 1s * seconds <= asked_at("busy")[1] - asked_at("busy")[0] < due + 100ms
    expect 5s <= asked_at("shaky")[1] - asked_at("slow")[0] < 5100ms
    expect run.stderr.contains("Retrying busy in ") == is_left
  })
}

test "a wait for the rest of a delay is cut short if another's last try rules the archive out" {
  scene(() => {
    add_archive("old", sold_on([3, 2, 1]), replies: [(1, busy_for(3600))])
    add_archive("new", sold_on([9, 8, 7]), delay_ms: 1000, replies: [(0, status_500)])
    start = Clock.now()
    run = search("-n 3 --attempts 1 --last-try")
    expect Clock.now() - start < 3s and asked_at("old").size == 2
    expect run.exit_code == 0 and days(run.stdout) == [9, 8, 7]
    expect not run.stderr.contains("Trying old")
  })
}

test "after an interrupt, an archive that's still set aside is named with what put it there" {
  scene(() => {
    // It's set aside before or after the other archive in the order of the tasks.
    for name in each(["a", "slow"], ["slow", "a"]) {
      add_archive(
        name,
        sold_on([9]),
        delay_ms: 9000,
        replies: if name == "a" { [(0, status_500)] } else { [] },
      )
    }

    process = start_command(arguments("--attempts 1 --last-try"))
    wait(2s)
    process.signal(:int)
    expect process.wait_for_exit(1s) == 130 and asked_at("a").size == 1
    expect process.stderr().lines().sorted() == [
      "Found 0 of 10 comparables. The list may be missing sales.",
      "Unfinished: a: responded with status 500, after 1 attempt",
      "Unfinished: slow: interrupted",
    ]
  })
}

test "an archive is still set aside while its delay runs, but not once its last try is made" {
  scene(() => {
    (refusal, line, reason) = each(
      (
        busy_for(60),
        "Retrying a in 60s: responded with status 429",
        "responded with status 429, after 1 attempt",
      ),
      (status_500, "Trying a one last time", "interrupted"),
    )
    add_archive("a", sold_on([9]), delay_ms: 9000, replies: [(0, refusal)])
    process = start_command(arguments("--attempts 1 --last-try"))
    wait(2s)
    process.signal(:int)
    expect process.wait_for_exit(1s) == 130
    expect process.stderr().lines()[..2] == [line, "Unfinished: a: {reason}"]
  })
}

// ## Against the model

// The cursor of each request that an archive gets if it's never ruled out, the number of the one
// that's its last try, and how many of its pages come.
fn requests_due(pages: Int, refused: [Int], attempts: Int) -> (List<Text?>, Int?, Int) {
  var cursors = List<Text?>(), last_try: Int? = none, page = 0, failures = 0
  while page < pages {
    is_refused = refused.has(cursors.size)
    cursors.push(if page == 0 { none } else { "{page}-{page_size * page}" })
    if not is_refused {
      page += 1
      failures = 0
      continue
    }

    failures += 1
    if failures < attempts { continue }
    if last_try is not none { break }
    last_try = cursors.size
  }

  (cursors, last_try, page)
}

test "with last tries, the requests and the list are the model's, whoever is slow or refuses" (
  a: [(Day, Lot)],
  b: [(Day, Lot)],
  c: [(Day, Lot)],
) {
  scene(() => {
    stocks = [stock(a), stock(b), stock(c)]
    for position, sales in stocks {
      refused = List.filled_by(Sim.below(6), _ => Sim.below(6))
      add_archive(
        "a{position}",
        sales,
        delay_ms: Sim.below(3000),
        replies: refused.map(at => (at, busy_for(at))),
      )
    }

    wanted = 1 + Sim.below(20)
    attempts = 1 + Sim.below(2)
    limits = "--attempts {attempts} --idle-pages {a.size + b.size + c.size + 1}"
    run = search("-n {wanted} {limits} --last-try")

    var sent = List<List<Sale>>(), usual = List<Moment>(), last_tries = List<Moment>()
    for name, archive in Peers.by_name {
      pages = max(archive.sales.size.ceil_div(page_size), 1)
      (cursors, last_try, pages_sent) = requests_due(pages, archive.replies.keys(), attempts)
      sent.push(archive.sales.first_items(page_size * pages_sent))

      // It may be ruled out at any point, but then it isn't unfinished.
      times = archive.asked_at
      expect archive.asked_for == cursors.first_items(times.size)
      if run.stderr.contains("Unfinished: {name}") { expect times.size == cursors.size }

      for at in 1..times.size {
        if archive.replies.has(at - 1) { expect times[at] - times[at - 1] >= 1s * (at - 1) }
      }

      usual.extend(times.first_items(last_try else times.size))
      tries = run.stderr.count("Trying {name} one last time")
      if last_try is some(at) and at < times.size {
        expect tries == 1
        last_tries.push(times[at])
      } else {
        expect tries == 0
      }
    }

    expect last_tries.all(last => usual.all(other => other <= last))
    expect printed(run.stdout) == newest_of_all(sent, wanted).map(as_printed)
    expect run.exit_code == if run.stderr.contains("Unfinished") { 1 } else { 0 }
    expect run.exit_code == 1 or newest_of_all(sent, wanted) == newest_of_all(stocks, wanted)
  })
}

// An archive's answer to one request: an empty page, or a refusal that asks for a delay.
data Answer { delay: Delay?, is_slow: Bool }

table Delay | seconds: Int {
  nothing   | 0
  usual     | 8
  just_long | 9
  long      | 20
  hour      | 3600
}

// `holds` has the start and end of each span in which the archive holds up the last tries.
data Timeline { requests: List<Duration> = [], holds: List<(Duration, Duration)> = [] }

// What happens to an archive that has two attempts at each page, and is never ruled out. Each reply
// is its time in coming, and the delay that it asks for. `holds` are those of all the archives.
fn timeline(replies: [(Duration, Delay?)], holds: [(Duration, Duration)]) -> Timeline {
  var line = Timeline {}, now = 0s, failures = 0, was_set_aside = false
  for (latency, refusal) in replies {
    line.requests.push(now)
    if not was_set_aside { line.holds.push((now, now + latency)) }
    now += latency

    asked = refusal else {
      failures = 0
      continue
    }

    delay = 1s * asked.seconds
    failures += 1
    if failures == 1 {
      pause = max(delay, 500ms)
      if pause <= 8s and not was_set_aside { line.holds.push((now, now + pause)) }
      now += pause
    } else {
      if was_set_aside { break }
      was_set_aside = true

      var due = now
      while holds.first_where(((start, end)) => start <= due < end) is some((_, end)) { due = end }
      now = max(due, now + delay)
    }
  }

  line
}

test "each request comes just when it's due, whatever the archives' delays and last tries" (
  a: [Answer],
  b: [Answer],
  c: [Answer],
) {
  scene(() => {
    var scripts = List<List<(Duration, Delay?)>>()
    for position, drawn in [a, b, c] {
      answers = drawn.first_items(6) + [Answer { delay: none, is_slow: false }]
      var script = List<(Duration, Delay?)>(), replies = List<(Int, FakeResponse)>()
      for at, Answer { delay, is_slow } in answers {
        // The first replies are staggered, so that no two archives' holds start or end together.
        delay_ms = (if is_slow { 5000 } else { 500 }) + (if at == 0 { 150 * position } else { 0 })
        next: Cursor? = if at + 1 < answers.size { "c{at}" } else { none }
        reply = if delay is some(asked) { busy_for(asked.seconds) } else { page_reply([], next) }
        replies.push((at, FakeResponse { ..reply, delay_ms }))
        script.push((1ms * delay_ms, delay))
      }

      add_archive("a{position}", replies: replies)
      scripts.push(script)
    }

    start = Clock.now()
    process = start_command(arguments("--attempts 2 --last-try"))
    _ = process.wait_for_exit(24h)

    // No archive's holds depend on another's.
    holds = scripts.flat_map(script => timeline(script, []).holds)
    for position, script in scripts {
      (times, due) = (asked_at("a{position}"), timeline(script, holds).requests)
      expect times.size == due.size

      // A fake's `delay_ms` may be off by a millisecond or two, either way.
      for at, moment in times { expect due[at] - 50ms < moment - start < due[at] + 50ms }
    }
  })
}

test "whenever it's interrupted, it prints what it had, and names each archive that has better" (
  a: [(Day, Lot)],
  b: [(Day, Lot)],
  c: [(Day, Lot)],
) {
  scene(() => {
    // Each reply takes a whole number of seconds, and the interrupt comes between two of those.
    stocks = [stock(a), stock(b), stock(c)]
    seconds = Sim.below(6)
    var sent = List<List<Sale>>()
    for position, sales in stocks {
      seconds_per_page = 1 + Sim.below(3)
      add_archive("a{position}", sales, delay_ms: 1000 * seconds_per_page)
      sent.push(sales.first_items(page_size * (seconds / seconds_per_page)))
    }

    wanted = 1 + Sim.below(8)
    process = start_command(arguments("-n {wanted}"))
    wait(1s * seconds + 500ms)
    was_running = process.exit_code() is none
    if was_running { process.signal(:int) }
    expect process.wait_for_exit(1s) == if was_running { 130 } else { 0 }

    shown = printed(process.stdout())
    expect shown == newest_of_all(sent, wanted).map(as_printed)
    expect process.stderr().contains("Unfinished") == was_running
    for listing in newest_of_all(stocks, wanted) {
      expect shown.has(as_printed(listing))
        or process.stderr().contains("Unfinished: a{listing.archive}")
    }
  })
}

test "whatever fails, a sale is only missing if its archive is named" {
  scene(() => {
    stocks = [
      stock([(4, 1), (3, 1), (3, 2), (2, 1), (1, 1)]),
      stock([(4, 2), (4, 1), (3, 3), (3, 2), (3, 4), (1, 2)]),
      stock([(4, 3), (3, 4), (2, 2), (1, 3)]),
    ]
    for position, sales in stocks { add_archive("a{position}", sales) }

    // A command that's killed has no chance to print.
    command = arguments("-n 7 --attempts {each("1", "3", "1 --last-try")}")
    run = simulate(except: [:crash, :power_loss], () => run_command(command))

    // The faults include a table or a summary that can't be written.
    if run.stderr.contains("output was lost") or not run.stderr.contains("Found ") {
      expect run.exit_code == 3
      return
    }

    best = newest_of_all(stocks, 7)
    expect run.exit_code == if run.stderr.contains("Unfinished") { 1 } else { 0 }
    if run.exit_code == 0 { expect printed(run.stdout) == best.map(as_printed) }
    for listing in best {
      expect printed(run.stdout).has(as_printed(listing))
        or run.stderr.contains("Unfinished: a{listing.archive}")
    }
  })
}

test "a summary that's lost isn't taken for one that was given" {
  scene(() => {
    add_archive("north", sold_on([9]))
    command = arguments("")
    run = simulate(replay: "error(Stderr.write, 1, failed(other))", () => run_command(command))
    expect run.exit_code == 3 and days(run.stdout) == [9]
  })
}

// ## Choosing sales, against the model

// One archive's copy of a sale. Most should qualify, so that lists fill up.
data Copied { day: Day, lot: Lot, kind: Kind, spelling: Spelling }

table Kind  | title: Str         | is_sold: Bool | is_after: Bool {
  plain     | "Vase"             | true          | false
  cameo     | "Cameo vase"       | true          | false
  afternoon | "Afternoon vase"   | true          | false
  imitation | "Vase, AFTER Daum" | true          | true
  passed    | "Urn"              | false         | false
  both      | "Urn after Daum"   | false         | true
}

// A strike that's copied from a row with this spelling, with one space after its date or two.
data Struck { day: Day, lot: Lot, spelling: Spelling, is_padded: Bool }

fn Struck.typed(self) -> Text {
  gap = if @is_padded { "  " } else { " " }
  "2026-01-0{@day}{gap}{@spelling.label}{@lot}"
}

data Choices { since: Day?, as_of: Day?, strikes: FewStrikes, has_without: Bool }
type FewStrikes = List<Struck> where it.size <= 3

fn Choices.options(self) -> Text {
  var options = if @has_without { "--without after" } else { "" }
  if @since is some(day) { options.add(" --since 2026-01-0{day}") }
  if @as_of is some(day) { options.add(" --as-of 2026-01-0{day}") }
  for strike in @strikes { options.add(" --strike '{strike.typed()}'") }
  options
}

fn Choices.are_refused(self) -> Bool { (@since else 1) > (@as_of else 4) }

fn Choices.reason(self, copied: Copied) -> Str? {
  if @strikes.any(strike => strike.day == copied.day and strike.lot == copied.lot) {
    return "struck"
  }

  if not copied.kind.is_sold { return "unsold" }
  if @has_without and copied.kind.is_after { `has "after"` } else { none }
}

fn Copied.as_sale(self) -> Sale {
  one = Sale { ..@spelling.sale(@day, @lot), title: @kind.title }
  if @kind.is_sold { one } else { unsold(one) }
}

// Goes down all the copies in the list's order until the list is full. Returns the list, as
// `printed` gives it, and the lines of `accounts`.
fn sift(stocks: [List<Copied>], choices: Choices, wanted: Int) -> (List<Text>, List<Text>) {
  if choices.are_refused() { return ([], []) }

  var all = List<(Int, Copied)>()
  for archive, copies in stocks { all.append(copies.map(copied => (archive, copied))) }

  var list = Map<(Int, Int), Text>(), lines = Map<(Int, Int), Text>()
  for (archive, copied) in all.sorted_by(((_, copied)) => -copied.day) {
    Copied { day, lot, kind, spelling } = copied
    if list.size == wanted { break }
    if day < (choices.since else 1) or day > (choices.as_of else 4) { continue }

    if choices.reason(copied) is some(reason) {
      line = "Left out ({reason}): 2026-01-0{day} {spelling.label}{lot}: {kind.title}"
      _ = lines.get_or_insert((day, lot), line)
    } else {
      _ = list.get_or_insert((day, lot), "2026-01-0{day} {lot} a{archive}")
    }
  }

  lines.retain((key, _) => not list.has(key))
  unused = choices.strikes.filter(strike => not lines.has((strike.day, strike.lot)))
  (list.values(), lines.values() + unused.map(strike => "Unused strike: {strike.typed()}"))
}

test "the list and the record are the model's, however the pages are cut and whoever is slow" (
  a: [Copied],
  b: [Copied],
  c: [Copied],
  choices: Choices,
) {
  scene(() => {
    stocks = [a, b, c].map(copies => copies.sorted_by(copied => -copied.day))
    for position, copies in stocks {
      // An archive may heed `until`, or not.
      latest = if Sim.below(2) == 0 { choices.as_of else 4 } else { 4 }
      add_archive(
        "a{position}",
        copies.filter(copied => copied.day <= latest).map(copied => copied.as_sale()),
        page_sizes: List.filled_by(Sim.below(8), _ => Sim.below(4)),
        delay_ms: Sim.below(3000),
      )
    }

    wanted = 1 + Sim.below(8)
    run = search("-n {wanted} --idle-pages {a.size + b.size + c.size + 8} {choices.options()}")
    expect run.exit_code == if choices.are_refused() { 2 } else { 0 }
    expect (printed(run.stdout), accounts(run.stderr)) == sift(stocks, choices, wanted)
  })
}

test "when archives fail partway, the list and the record are the model's for what they sent" (
  a: [Copied],
  b: [Copied],
  choices: Choices,
) {
  scene(() => {
    var sent = List<List<Copied>>()
    for position, drawn in [a, b] {
      copies = drawn.sorted_by(copied => -copied.day)
      pages = Sim.below(5)
      sent.push(copies.first_items(page_size * pages))
      add_archive(
        "a{position}",
        copies.map(copied => copied.as_sale()),
        delay_ms: Sim.below(3000),
        replies: [(pages, status_404)],
      )
    }

    wanted = 1 + Sim.below(8)
    run = search("-n {wanted} {choices.options()}")
    shown = (printed(run.stdout), accounts(run.stderr))
    expect shown == sift(sent, choices, wanted)

    // Nothing that wasn't sent matters, unless an archive is named.
    stocks = [a, b].map(copies => copies.sorted_by(copied => -copied.day))
    expect run.stderr.contains("Unfinished: ") or shown == sift(stocks, choices, wanted)
  })
}
