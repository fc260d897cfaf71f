// Paging through the archives, and merging what they send.
import sim
import server/scenarios { CommandResult, Peers }
import ../samples { Day, Lot, newest_of_all, sale, stock }
import ./command { as_printed, days, printed, scene, search }
import ./fake_archives {
  FakeArchives, add_archive, asked_at, busy_for, in_turn, page_reply, same_page, sold_on,
  status_404,
}

with scenarios, Peers = FakeArchives {}

test "the newest sales are merged, and no page is asked for in vain" {
  scene(() => {
    add_archive("north", sold_on([30, 28, 26, 24, 22, 20]))
    add_archive("south", sold_on([29, 3, 2, 1]))
    expect search("-n 3") == CommandResult {
      stdout: """
        2026-01-30  1,200.00 GBP  Vase  Harlow, A1, lot 100  north
        2026-01-29  1,200.00 GBP  Vase  Harlow, A1, lot 200  south
        2026-01-28  1,200.00 GBP  Vase  Harlow, A1, lot 101  north

        """,
      stderr: "Found 3 of 3 comparables. No archive has a newer one.\n",
    }

    expect asked_at("south").size == 1
  })
}

test "a slow archive is waited for, since it may have the newest sales" {
  scene(() => {
    add_archive("quick", sold_on([9, 8, 7, 6]))
    add_archive("slow", sold_on([30, 29, 28, 27, 26, 25]), delay_ms: 9000)
    expect days(search("-n 3").stdout) == [30, 29, 28]
    expect asked_at("quick").size == 2 and asked_at("slow").size == 2
  })
}

test "an empty page isn't the last, wherever it comes" {
  scene(() => {
    var page_sizes = List.filled(6, 1)
    page_sizes.insert(each(0..=6), 0)
    sales = [9, 8, 7, 6, 5, 4].map(day => sale(day, 1))
    add_archive("north", sales, page_sizes: page_sizes)
    run = search("")
    expect run.exit_code == 0 and days(run.stdout) == [9, 8, 7, 6, 5, 4]
    expect asked_at("north").size == 7
  })
}

test "an archive is followed for as many pages as it takes, and no more" {
  scene(() => {
    // One long run of empty pages, and then a sale on each.
    page_sizes = List.filled(250, 0) + List.filled(260, 1)
    add_archive("north", List.filled_by(260, lot => sale(5, lot)), page_sizes: page_sizes)

    run = search("-n 250 --idle-pages 251")
    expect run.exit_code == 0 and run.stdout.lines().size == 250
    expect asked_at("north").size == 500
  })
}

test "the archives are asked at the same time" {
  scene(() => {
    for name in ["a", "b", "c"] { add_archive(name, sold_on([4, 3, 2, 1]), delay_ms: 5000) }
    start = Clock.now()
    run = search("-n 20")
    expect Clock.now() - start < 11s
    expect run.exit_code == 0
    expect run.stderr == "Found 12 of 20 comparables. The archives have no more.\n"
  })
}

test "an archive that refuses is named, and the rest is printed" {
  scene(() => {
    add_archive("north", sold_on([9, 7, 5]), replies: [(1, status_404)])
    add_archive("south", sold_on([8, 6]))
    run = search("")
    expect run.exit_code == 1 and days(run.stdout) == [9, 8, 7, 6]
    expect run.stderr.lines() == [
      "Unfinished: north (read back to 2026-01-07): responded with status 404",
      "Found 4 of 10 comparables. The list may be missing sales.",
    ]
  })
}

test "an archive that failed isn't unfinished if it turns out not to matter" {
  scene(() => {
    add_archive("old", sold_on([3, 2, 1]), replies: [(1, status_404)])
    add_archive("new", sold_on([9, 8, 7]), delay_ms: 1000)
    run = search("-n 3")
    expect asked_at("old").size == 2
    expect run.exit_code == 0 and days(run.stdout) == [9, 8, 7]
  })
}

test "an archive that's out of order, or goes in circles, is left unfinished" {
  scene(() => {
    add_archive("jumbled", sold_on([5, 4, 6, 3]))
    add_archive("stuck", replies: [(0, same_page), (1, same_page)])
    run = search("")
    expect run.exit_code == 1 and days(run.stdout) == [5, 4]
    expect run.stderr.lines()[..2] == [
      "Unfinished: jumbled: sent sales that aren't newest first",
      "Unfinished: stuck: its pages go round in a circle",
    ]
  })
}

test "a circle of several pages is noticed" {
  scene(() => {
    pages = ["a", "b", "c", "a"].map(next => page_reply([], next))
    add_archive("stuck", replies: in_turn(pages))
    expect search("").stderr.lines()[0] == "Unfinished: stuck: its pages go round in a circle"
    expect asked_at("stuck").size == 4
  })
}

// ## Against the model

test "the list is the same however the pages are cut, and whichever archives are slow or busy" (
  a: [(Day, Lot)],
  b: [(Day, Lot)],
  c: [(Day, Lot)],
) {
  scene(() => {
    stocks = [stock(a), stock(b), stock(c)]
    for position, sales in stocks {
      replies = [(Sim.below(4), busy_for(Sim.below(5)))]
      add_archive(
        "a{position}",
        sales,
        page_sizes: List.filled_by(Sim.below(8), _ => Sim.below(4)),
        delay_ms: Sim.below(3000),
        replies: replies,
      )
    }

    // A stock may repeat one sale for hundreds of pages, so the limit is above any number of pages.
    wanted = 1 + Sim.below(8)
    run = search("-n {wanted} --idle-pages {a.size + b.size + c.size + 8}")
    expect run.exit_code == 0
    expect printed(run.stdout) == newest_of_all(stocks, wanted).map(as_printed)
  })
}
