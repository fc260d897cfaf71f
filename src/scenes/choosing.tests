// Which sales qualify: the window, unsold lots and `--without`.
import server/scenarios { Peers, set_peer }
import ../sales { Sale }
import ../samples { glass, sale, unsold }
import ./command { accounts, days, lots, scene, search }
import ./fake_archives {
  FakeArchives, add_archive, add_glass_archive, asked_at, asked_until, busy_for, sold_on,
  status_404, status_500,
}

with scenarios, Peers = FakeArchives {}

test "only sales in the window take places, and both of its ends count" {
  scene(() => {
    add_archive("north", sold_on([9, 8, 7, 6, 5, 4]))
    expect days(search("--as-of 2026-01-06").stdout) == [6, 5, 4]
    expect days(search("--since 2026-01-08").stdout) == [9, 8]
    expect days(search("--since 2026-01-07 --as-of 2026-01-07").stdout) == [7]
    expect days(search("-n 2 --since 2026-01-05 --as-of 2026-01-08").stdout) == [8, 7]
  })
}

test "with an option that chooses sales, the summary speaks of those that qualify" {
  scene(() => {
    add_archive("north", sold_on([9, 8]))
    (option, warning) = each(
      ("--as-of 2026-01-09", ""),
      ("--since 2026-01-01", ""),
      ("--strike '2026-01-09 Marsh'", "Unused strike: 2026-01-09 Marsh\n"),
      ("--without urn", ""),
    )
    expect search("-n 2 {option}").stderr
      == "{warning}Found 2 of 2 comparables. No archive has a newer one that qualifies.\n"
    expect search("-n 3 {option}").stderr
      == "{warning}Found 2 of 3 comparables. The archives have no more that qualify.\n"
  })
}

test "every request gives the --as-of day, even a retry, and only if there is one" {
  scene(() => {
    add_archive("north", sold_on([9, 8, 7]), replies: [(1, status_500)])
    expect search("--as-of 2026-01-08").exit_code == 0
    expect search("--since 2026-01-01").exit_code == 0
    expect asked_until("north") == ["2026-01-08", "2026-01-08", "2026-01-08", none, none]
  })
}

test "an archive is ruled out once its dates are past --since, and not while they're on it" {
  scene(() => {
    add_archive("north", sold_on([9, 8, 8, 7, 6, 5, 4, 3]))
    (since, requests) = each((9, 1), (8, 2), (7, 3))
    run = search("--since 2026-01-0{since}")
    expect run.exit_code == 0 and days(run.stdout) == [9, 8, 8, 7].filter(day => day >= since)
    expect asked_at("north").size == requests
  })
}

test "a list that's full of the --as-of day rules out a later archive, but not an earlier one" {
  scene(() => {
    add_archive("earlier", sold_on([9, 8, 4]), delay_ms: 2000)
    add_archive("full", sold_on([5, 5, 5, 5]))
    add_archive("later", sold_on([5]), delay_ms: 9000)
    start = Clock.now()
    run = search("-n 2 --as-of 2026-01-05")
    expect 4s <= Clock.now() - start < 5s
    expect run.exit_code == 0 and lots(run.stdout) == ["200 full", "201 full"]
    expect asked_at("earlier").size == 2 and asked_at("full").size == 1
  })
}

test "an archive that the --as-of day rules out isn't unfinished, whatever went wrong with it" {
  scene(() => {
    add_archive("full", sold_on([5]), delay_ms: 1000)
    add_archive("refusing", sold_on([5]), replies: [(0, status_404)])
    add_archive("late", sold_on([9, 8, 7]), replies: [(1, busy_for(3600))])
    add_archive("jumbled", sold_on([4, 5]))
    expect search("-n 1 --as-of 2026-01-05").exit_code == 0
  })
}

test "all of the options may be given together, and the window may be one day" {
  scene(() => {
    add_archive("x", sold_on([9]))
    set_peer("x", :down)
    window = "--since 2026-06-01 --as-of 2026-06-01"
    strike = "--strike '2026-06-01 Harlow, Glass, lot 41'"
    run = search("{window} --without 'style of' --without after {strike} --attempts 1")
    expect run.exit_code == 1 and run.stdout == "" and run.stderr.contains("Unfinished: x")
  })
}

test "a page of sales that are too late isn't idle" {
  scene(() => {
    add_glass_archive()
    run = search("--as-of 2026-02-01 --idle-pages 1")
    expect run.exit_code == 0 and lots(run.stdout) == ["7 a"]
    expect run.stderr == "Found 1 of 10 comparables. The archives have no more that qualify.\n"
  })
}

test "an unsold lot takes no place, and its page is used and isn't idle" {
  scene(() => {
    free = Sale { ..sale(6, 4), price: 0 }
    sales = [sale(9, 1), unsold(sale(8, 2)), unsold(sale(7, 3)), free, sale(5, 5)]
    add_archive("x", sales, page_sizes: [2, 1, 2])
    run = search("-n 2 --idle-pages 1")
    expect run.exit_code == 0 and days(run.stdout) == [9, 6]
  })
}

test "sales outside the window still have to be in order" {
  scene(() => {
    add_archive("jumbled", sold_on([8, 9, 3]))
    run = search("--as-of 2026-01-05")
    expect run.exit_code == 1 and run.stdout == ""
    expect run.stderr.lines()[0] == "Unfinished: jumbled: sent sales that aren't newest first"
  })
}

test "--without sees past a soft hyphen, and finds a word among Chinese characters" {
  scene(() => {
    titles = [
      "Repro\u{ad}duction vase",
      "After\u{ad}noon vase",
      "After\u{200b}Gallé",
      "清代仿品花瓶",
      "仿古精品",
    ]
    sales = List.filled_by(5, at => glass(at + 1, "2026-11-20", titles[at]))
    add_archive("a", sales, page_sizes: [5])
    run = search("--without reproduction --without after --without 仿品")
    expect run.exit_code == 0 and lots(run.stdout) == ["2 a", "5 a"]
    expect accounts(run.stderr)
      == [(1, "reproduction"), (3, "after"), (4, "仿品")].map(((lot, word)) => {
        "Left out (has \"{word}\"): 2026-11-20 Harlow, Glass, lot {lot}: {titles[lot - 1]}"
      })
  })
}
