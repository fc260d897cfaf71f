// Giving up on an archive whose pages have nothing new.
import sim
import server/scenarios { FakeResponse, Peers, set_peer }
import ../sales { Sale }
import ../samples { Lot, Spelling, sale }
import ./command { days, printed, scene, search }
import ./fake_archives {
  FakeArchives, add_archive, asked_at, in_turn, page_reply, same_page, sold_on, status_500,
}

with scenarios, Peers = FakeArchives {}

test "an archive that only sends empty pages is given up on after 100" {
  scene(() => {
    add_archive("x", page_sizes: List.filled(300, 0))
    add_archive("g", sold_on([9, 8]))
    run = search("-n 2")
    expect asked_at("x").size == 100
    expect run.exit_code == 1 and days(run.stdout) == [9, 8]
    expect run.stderr.lines() == [
      "Unfinished: x: sent nothing new in 100 pages",
      "Found 2 of 2 comparables. The list may be missing sales.",
    ]
  })
}

test "an archive that keeps sending the same sale is given up on, and the sale is kept" {
  scene(() => {
    add_archive("x", List.filled(20, sale(1, 8)), page_sizes: List.filled(20, 1))
    (limit, pages) = each((3, "3 pages"), (1, "1 page"))
    run = search("-n 10 --idle-pages {limit}")
    expect asked_at("x").size == 1 + limit
    expect run.exit_code == 1 and printed(run.stdout) == ["2026-01-01 8 x"]
    expect run.stderr.lines()[0]
      == "Unfinished: x (read back to 2026-01-01): sent nothing new in {pages}"
  })
}

test "a new sale starts the count again, and an archive whose last page is idle has finished" {
  scene(() => {
    add_archive("x", [sale(1, 8), sale(1, 9)], page_sizes: [0, 0, 1, 0, 0, 1, 0, 0, 0])
    run = search("-n 10 --idle-pages 3")
    expect asked_at("x").size == 9
    expect run.exit_code == 0 and printed(run.stdout) == ["2026-01-01 8 x", "2026-01-01 9 x"]
  })
}

test "an idle archive isn't unfinished if its dates turn out to rule it out" {
  scene(() => {
    add_archive("x", List.filled(20, sale(1, 8)), page_sizes: List.filled(20, 1))
    add_archive("new", sold_on([9, 8]), delay_ms: 1000)
    run = search("-n 2 --idle-pages 3")
    expect asked_at("x").size == 4
    expect run.exit_code == 0 and days(run.stdout) == [9, 8]
  })
}

test "a circle is still called one if it closes on the last idle page that's allowed" {
  scene(() => {
    add_archive("stuck", replies: [(0, same_page), (1, same_page)])
    expect search("--idle-pages 2").stderr.lines()[0]
      == "Unfinished: stuck: its pages go round in a circle"
  })
}

test "an archive that can't be reached gets its attempts, whatever the limit on idle pages" {
  scene(() => {
    add_archive("x", sold_on([9]))
    set_peer("x", :down)
    (limit, attempts, ending) = each((1, 2, "after 2 attempts"), (1_000_000, 1, "after 1 attempt"))
    run = search("--idle-pages {limit} --attempts {attempts}")
    expect run.exit_code == 1 and run.stdout == ""
    expect run.stderr.lines()
      .any(line => line.starts_with("Unfinished: x: ") and line.ends_with(ending))
  })
}

// A page's lots, which are all of one day, and whether the first attempt at it fails.
data Turn { lots: List<Lot>, spelling: Spelling, fails_first: Bool }

test "an archive is asked until its idle pages in a row reach the limit, and no longer" (
  turns: [Turn],
) {
  scene(() => {
    // Another archive has already sent all of these sales, and so takes their places on the list.
    add_archive("other", [1, 2, 3, 4].map(lot => sale(5, lot)), page_sizes: [4])

    limit = 1 + Sim.below(4)
    var replies = List<FakeResponse>(), sent = Set<Int>(), idle = 0, requests: Int? = none
    for at, Turn { lots, spelling, fails_first } in turns {
      if fails_first { replies.push(status_500) }

      // A sale isn't new just because it's spelled, worded or priced in another way.
      sales =
        lots.map(lot => Sale { ..spelling.sale(5, lot), title: "Vase {at}", currency: "C{at}" })
      replies.push(FakeResponse { ..page_reply(sales, "c{at}"), delay_ms: 100 })
      idle = if lots.all(lot => sent.has(lot)) { idle + 1 } else { 0 }
      for lot in lots { sent.add(lot) }
      if idle == limit and requests is none { requests = replies.size }
    }

    replies.push(FakeResponse { body: `{"sales":[]}` })
    add_archive("x", replies: in_turn(replies))
    run = search("--idle-pages {limit}")
    expect asked_at("x").size == (requests else replies.size)
    expect run.exit_code == if requests is none { 0 } else { 1 }
    expect run.stderr.contains("Unfinished: x") == (requests is not none)
  })
}
