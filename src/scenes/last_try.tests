// Setting an archive aside, and its last try.
import server/scenarios { FakeResponse, Peers, set_peer, start_command, wait }
import ../samples { glass }
import ./command { arguments, days, lots, scene, search }
import ./fake_archives {
  FakeArchives, add_archive, asked_at, asked_for, busy_for, failing, page_reply, pauses, same_page,
  sold_on, status_404, status_500,
}

with scenarios, Peers = FakeArchives {}

// Adds a, which has three pages of one sale and refuses the requests that have these numbers, and
// b, which takes 2 s to send the newest sale of all.
fn add_shaky_and_slow(refused: [Int], last_refusal: FakeResponse = status_500) {
  add_archive(
    "a",
    [(1, "09"), (2, "07"), (3, "05")].map(((lot, month)) => glass(lot, "2026-{month}-01", "Vase")),
    page_sizes: [1, 1],
    replies: refused.map(at => (at, if at == refused.last() { last_refusal } else { status_500 })),
  )

  add_archive("b", [glass(4, "2026-10-01", "Vase")], delay_ms: 2000)
}

test "an archive that's set aside is asked again as soon as the others are done, and carries on" {
  scene(() => {
    add_shaky_and_slow([1, 2])
    run = search("--attempts 2 --last-try")
    expect run.exit_code == 0 and lots(run.stdout) == ["4 b", "1 a", "2 a", "3 a"]
    expect asked_for("a") == [none, "1-1", "1-1", "1-1", "2-2"]
    expect 2s <= asked_at("a")[3] - asked_at("b")[0] < 2100ms
    expect run.stderr.lines() == [
      "Retrying a in 500ms: responded with status 500",
      "Trying a one last time",
      "Found 4 of 10 comparables. The archives have no more.",
    ]
  })
}

test "there's no last try without the option" {
  scene(() => {
    add_shaky_and_slow([1, 2])
    run = search("--attempts 2")
    expect run.exit_code == 1 and lots(run.stdout) == ["4 b", "1 a"] and asked_at("a").size == 3
  })
}

test "an archive that's ruled out while it's set aside gets no last try, and isn't waited for" {
  scene(() => {
    add_shaky_and_slow([1, 2], last_refusal: each(status_500, busy_for(3600)))
    start = Clock.now()
    run = search("--attempts 2 --last-try -n 2")
    expect Clock.now() - start < 3s
    expect run.exit_code == 0 and lots(run.stdout) == ["4 b", "1 a"] and asked_at("a").size == 3
    expect run.stderr.lines() == [
      "Retrying a in 500ms: responded with status 500",
      "Found 2 of 2 comparables. No archive has a newer one.",
    ]
  })
}

test "after its last try, an archive has the usual attempts and isn't set aside again" {
  scene(() => {
    add_shaky_and_slow([1, 2, 4, 5, 6])
    run = search("--attempts 2 --last-try")
    expect run.exit_code == 1 and lots(run.stdout) == ["4 b", "1 a", "2 a"]
    expect asked_at("a").size == 6
    expect run.stderr.lines() == [
      "Retrying a in 500ms: responded with status 500",
      "Trying a one last time",
      "Retrying a in 500ms: responded with status 500",
      "Unfinished: a (read back to 2026-07-01): responded with status 500, after 2 attempts",
      "Found 3 of 10 comparables. The list may be missing sales.",
    ]
  })
}

test "each archive that can't be reached has one more attempt counted, but only with the option" {
  scene(() => {
    (names, options, tries, ending) = each(
      ("x", "--attempts 1 --last-try", 1, "after 2 attempts"),
      ("x", "--attempts 2 --last-try", 1, "after 3 attempts"),
      ("x y", "--attempts 1 --last-try", 1, "after 2 attempts"),
      ("x", "--attempts 1", 0, "after 1 attempt"),
    )
    for name in names.words() {
      add_archive(name, sold_on([9]))
      set_peer(name, :down)
    }

    run = search(options)
    expect run.exit_code == 1 and run.stdout == ""
    for name in names.words() {
      expect run.stderr.count("Trying {name} one last time\n") == tries
      expect run.stderr.lines()
        .any(line => line.starts_with("Unfinished: {name}: ") and line.ends_with(ending))
    }
  })
}

test "a last try that fails ends its archive as a final attempt does" {
  scene(() => {
    (reply, reason) = each(
      (busy_for(3600), "responded with status 429, after 2 attempts"),
      (status_404, "responded with status 404"),
    )
    add_archive("a", sold_on([9]), replies: [(0, status_500), (1, reply)])
    expect search("--attempts 1 --last-try").stderr.lines()[..2]
      == ["Trying a one last time", "Unfinished: a: {reason}"]
    expect pauses("a") == [0s]
  })
}

test "an archive that ends for any other reason gets no last try" {
  scene(() => {
    add_archive("gone", sold_on([9]), replies: [(0, status_500), (1, status_404)])
    add_archive("stuck", replies: [(0, same_page), (1, same_page)])
    add_archive("jumbled", sold_on([4, 5]))
    add_archive("idle", page_sizes: List.filled(9, 0))
    run = search("--attempts 2 --idle-pages 3 --last-try")
    expect run.stderr.count("Unfinished: ") == 4 and not run.stderr.contains("Trying")
    expect ["gone", "stuck", "jumbled", "idle"].map(name => asked_at(name).size) == [2, 2, 1, 3]
  })
}

test "the idle pages and the cursors from before a last try still count" {
  scene(() => {
    (next, reason) =
      each(("d", "sent nothing new in 2 pages"), ("c", "its pages go round in a circle"))
    pages = ["c", next].map(cursor => page_reply([], cursor))
    add_archive("a", replies: [(0, pages[0]), (1, status_500), (2, pages[1])])
    expect search("--attempts 1 --idle-pages 2 --last-try").stderr.lines()[..2]
      == ["Trying a one last time", "Unfinished: a: {reason}"]
  })
}

test "the last tries wait for an archive that's being retried, and not for each other" {
  scene(() => {
    for name in ["a", "b"] {
      add_archive(name, sold_on([9, 8, 7]), delay_ms: 5000, replies: failing([0, 1]))
    }

    add_archive("busy", sold_on([6]), replies: [(0, busy_for(8))])
    expect search("--attempts 2 --last-try").exit_code == 0
    for name in ["a", "b"] { expect 0s <= asked_at(name)[2] - asked_at("busy")[1] < 100ms }
  })
}

test "a last try waits for another archive's pause of 8 s, but not for a longer one" {
  scene(() => {
    seconds = each(3600, 9, 8)
    add_archive("a", [1, 2].map(lot => glass(lot, "2026-11-20", "Vase")), replies: failing([0, 1]))

    old_sale = glass(3, "2020-01-01", "Vase")
    add_archive("b", [old_sale], page_sizes: [1, 0], replies: [(1, busy_for(seconds))])

    process = start_command(arguments("-n 2 --attempts 2 --last-try"))
    wait(if seconds == 8 { 9s } else { 2s })
    expect process.exit_code() == 0 and lots(process.stdout()) == ["1 a", "2 a"]
    expect asked_at("a").size == 3 and asked_at("b").size == if seconds == 8 { 3 } else { 2 }
    expect asked_at("b").all(at => at < asked_at("a")[2])
  })
}

test "a last try waits for what's left of its archive's delay, and holds up no other" {
  scene(() => {
    (seconds, is_left) = each((2, false), (6, true), (120, true))
    add_archive("busy", sold_on([9]), replies: [(0, busy_for(seconds))])
    add_archive("shaky", sold_on([8, 7, 6]), delay_ms: 3000, replies: [(0, status_500)])
    add_archive("slow", sold_on([5]), delay_ms: 5000)
    run = search("--attempts 1 --last-try")
    expect run.exit_code == 0 and days(run.stdout) == [9, 8, 7, 6, 5]

    due = max(1s * seconds, 5s)
    expect 1s * seconds <= asked_at("busy")[1] - asked_at("busy")[0] < due + 100ms
    expect 5s <= asked_at("shaky")[1] - asked_at("slow")[0] < 5100ms
    expect run.stderr.contains("Retrying busy in ") == is_left
  })
}

test "a wait for the rest of a delay is cut short if another's last try rules the archive out" {
  scene(() => {
    add_archive("old", sold_on([3, 2, 1]), replies: [(1, busy_for(3600))])
    add_archive("new", sold_on([9, 8, 7]), delay_ms: 1000, replies: [(0, status_500)])
    start = Clock.now()
    run = search("-n 3 --attempts 1 --last-try")
    expect Clock.now() - start < 3s and asked_at("old").size == 2
    expect run.exit_code == 0 and days(run.stdout) == [9, 8, 7]
    expect not run.stderr.contains("Trying old")
  })
}

test "after an interrupt, an archive that's still set aside is named with what put it there" {
  scene(() => {
    // It's set aside before or after the other archive in the order of the tasks.
    for name in each(["a", "slow"], ["slow", "a"]) {
      add_archive(
        name,
        sold_on([9]),
        delay_ms: 9000,
        replies: if name == "a" { [(0, status_500)] } else { [] },
      )
    }

    process = start_command(arguments("--attempts 1 --last-try"))
    wait(2s)
    process.signal(:int)
    expect process.wait_for_exit(1s) == 130 and asked_at("a").size == 1
    expect process.stderr().lines().sorted() == [
      "Found 0 of 10 comparables. The list may be missing sales.",
      "Unfinished: a: responded with status 500, after 1 attempt",
      "Unfinished: slow: interrupted",
    ]
  })
}

test "an archive is still set aside while its delay runs, but not once its last try is made" {
  scene(() => {
    (refusal, line, reason) = each(
      (
        busy_for(60),
        "Retrying a in 60s: responded with status 429",
        "responded with status 429, after 1 attempt",
      ),
      (status_500, "Trying a one last time", "interrupted"),
    )
    add_archive("a", sold_on([9]), delay_ms: 9000, replies: [(0, refusal)])
    process = start_command(arguments("--attempts 1 --last-try"))
    wait(2s)
    process.signal(:int)
    expect process.wait_for_exit(1s) == 130
    expect process.stderr().lines()[..2] == [line, "Unfinished: a: {reason}"]
  })
}
