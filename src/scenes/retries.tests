// Retries, and the delays that archives ask for.
import time
import server/scenarios { FakeResponse, Peers, set_peer, start_command }
import ./command { arguments, days, scene, search }
import ./fake_archives {
  FakeArchives, add_archive, asked_at, busy_for, failing, in_turn, pauses, sold_on,
}

with scenarios, Peers = FakeArchives {}

test "a delay is honored while the others carry on" {
  scene(() => {
    add_archive("busy", sold_on([30, 29, 28]), replies: [(1, busy_for(120))])
    add_archive("free", sold_on([9, 8, 7, 6, 5, 4]), delay_ms: 1000)
    run = search("")
    expect run.exit_code == 0 and days(run.stdout) == [30, 29, 28, 9, 8, 7, 6, 5, 4]
    expect run.stderr.lines()[0] == "Retrying busy in 120s: responded with status 429"

    busy = asked_at("busy")
    expect busy.size == 3 and 120s <= busy[2] - busy[1] < 121s
    expect asked_at("free")[2] - busy[0] < 3s
  })
}

test "a delay is honored even if a proxy adds one of its own" {
  scene(() => {
    values: List<Text> = each(["1", "120"], ["soon", "120"], ["120, 120"])
    busy = FakeResponse { status: 429, headers: values.map(value => ("retry-after", value)) }
    add_archive("busy", sold_on([9]), replies: [(0, busy)])
    expect search("").exit_code == 0
    expect pauses("busy") == [120s]
  })
}

test "a delay is honored in any of its forms, and one that can't be read counts as 60 s" {
  scene(() => {
    (retry_after, pause) = each(
      ("3s", 3s),
      ("Wed, 06 Jan 2027 10:00:03 UTC", 3s),
      ("Wed, 06 Jan 2027 10:00:03 +0000", 3s),
      ("soon", 60s),
      ("-1", 60s),
      ("", 500ms),
    )
    busy = FakeResponse {
      status: 429,
      headers: [("date", "Wed, 06 Jan 2027 10:00:00 GMT"), ("retry-after", retry_after)],
    }

    add_archive("busy", sold_on([9]), replies: [(0, busy)])
    expect search("").exit_code == 0
    expect pauses("busy") == [pause]
  })
}

test "however many archives are waiting, the next one isn't held up" {
  scene(() => {
    for number in 0..40 {
      add_archive("busy{number}", sold_on([1]), replies: [(0, busy_for(120))])
    }

    add_archive("free", sold_on([9, 8, 7]))
    start = Clock.now()
    expect search("").exit_code == 0
    expect asked_at("free")[1] - start < 2s and Clock.now() - start < 123s
  })
}

test "a delay that's given as a date lasts until then, even if the reply has no Date" {
  scene(() => {
    until = Moment.from_seconds(Clock.now().seconds() + 600)
    busy = FakeResponse {
      status: 503,
      headers: [("retry-after", time.format_http(until))],
      delay_ms: 4000,
    }

    add_archive("busy", sold_on([9, 8, 7]), delay_ms: 5000, replies: [(1, busy)])
    expect days(search("").stdout) == [9, 8, 7]
    expect until <= asked_at("busy")[2] < until + 1s
  })
}

test "a source that keeps timing out is given up on, and its earlier pages are kept" {
  scene(() => {
    late = FakeResponse { delay_ms: 60_000 }
    add_archive("stuck", sold_on([9, 7, 5]), replies: [(1, late), (2, late), (3, late)])
    add_archive("fine", sold_on([8, 6]))
    run = search("--attempts 3 --timeout 2s")
    expect run.exit_code == 1 and days(run.stdout) == [9, 8, 7, 6]
    expect run.stderr.lines() == [
      "Retrying stuck in 500ms: timed out",
      "Retrying stuck in 1s: timed out",
      "Unfinished: stuck (read back to 2026-01-07): timed out, after 3 attempts",
      "Found 4 of 10 comparables. The list may be missing sales.",
    ]
    expect asked_at("stuck").size == 4
  })
}

test "the pause doubles from half a second to 8 s, and starts again with each page" {
  scene(() => {
    add_archive("shaky", sold_on([3, 2, 1]), replies: failing([0, 1, 2, 3, 4, 5, 6, 8]))
    expect search("--attempts 8").exit_code == 0
    expect pauses("shaky") == [500ms, 1s, 2s, 4s, 8s, 8s, 8s, 0s, 500ms]
  })
}

test "the pause is the longer of the usual one and the one that's asked for" {
  scene(() => {
    add_archive("busy", sold_on([1]), replies: in_turn([busy_for(0), busy_for(30), busy_for(1)]))
    expect search("").exit_code == 0
    expect pauses("busy") == [500ms, 30s, 2s]
  })
}

test "each page gets its own attempts" {
  scene(() => {
    add_archive("shaky", sold_on([6, 5, 4, 3, 2, 1]), replies: failing([0, 2, 4]))
    run = search("--attempts 2")
    expect run.exit_code == 0 and days(run.stdout) == [6, 5, 4, 3, 2, 1]
  })
}

test "a reply may take 10 s by default" {
  scene(() => {
    add_archive("late", sold_on([9]), replies: [(0, FakeResponse { delay_ms: 60_000 })])
    expect search("").exit_code == 0
    expect 10s < asked_at("late")[1] - asked_at("late")[0] < 11s
  })
}

test "an archive that never works doesn't keep the command running" {
  scene(() => {
    add_archive("dead", sold_on([9]))
    set_peer("dead", each(:down, :drop, :stall, :status(429), :status(503)))
    run = search("")
    expect run.exit_code == 1 and run.stdout == ""
    expect run.stderr.contains("Unfinished: dead: ") and run.stderr.contains("after 5 attempts")
  })
}

test "an archive that can't be reached is retried, and the summary says that sales may be missing" {
  scene(() => {
    add_archive("x", sold_on([9]))
    set_peer("x", :down)
    (options, message) = each(
      ("--attempts 3", "Retrying x in 1s"),
      ("-n 1 --attempts 1", "Found 0 of 1 comparable. The list may be missing sales."),
    )
    run = search(options)
    expect run.exit_code == 1 and run.stdout == "" and run.stderr.contains(message)
  })
}

// ## Dropping an archive in the middle of a wait

test "an archive that can't improve the list isn't waited for" {
  scene(() => {
    holdup = each(busy_for(3600), FakeResponse { delay_ms: 9000 })
    add_archive("old", sold_on([3, 2, 1]), replies: [(1, holdup)])

    // The page that rules it out may be the last, or not.
    add_archive("new", sold_on([9, 8, 7, 6, 5].first_items(each(3, 5))), delay_ms: 1000)
    start = Clock.now()
    run = search("-n 3")
    expect Clock.now() - start < 3s
    expect run.exit_code == 0 and days(run.stdout) == [9, 8, 7]
    expect asked_at("old").size == 2
  })
}

test "an archive that can still improve the list is waited for, however long it asks" {
  scene(() => {
    delay = each(1h, 72h)
    add_archive("busy", sold_on([30, 29, 28]), replies: [(1, busy_for(delay.seconds()))])
    add_archive("free", sold_on([9, 8, 7]), delay_ms: 1000)
    process = start_command(arguments("-n 3"))
    expect process.wait_for_exit(delay + 1m) == 0 and days(process.stdout()) == [30, 29, 28]
    expect asked_at("busy")[2] - asked_at("busy")[1] >= delay
  })
}
