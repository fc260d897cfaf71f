// The record of the sales that were left out, and what the summary says of them.
import server/scenarios { FakeResponse, Peers, set_peer, start_command, wait }
import ../sales { Sale }
import ../samples { glass, sale, unsold }
import ./command { accounts, arguments, lots, scene, search }
import ./fake_archives {
  FakeArchives, add_archive, add_glass_archive, asked_at, asked_until, status_404,
}

with scenarios, Peers = FakeArchives {}

const valuation = "--as-of 2026-06-30 --without after"
const lot_2_line = `Left out (has "after"): 2026-06-30 Harlow, Glass, lot 2: Vase, AFTER Gallé`
const lot_4_line = "Left out (unsold): 2026-05-01 Harlow, Glass, lot 4: Cameo vase"

test "a valuation as of a past day accounts for the sales that it passes over" {
  scene(() => {
    add_glass_archive()
    run = search("-n 2 {valuation}")
    expect run.exit_code == 0 and lots(run.stdout) == ["3 a", "5 a"]
    expect asked_until("a") == ["2026-06-30", "2026-06-30"]
    ending = "Found 2 of 2 comparables. No archive has a newer one that qualifies."
    expect run.stderr.lines() == [lot_2_line, lot_4_line, ending]

    again = search("-n 2 {valuation} --strike '2026-04-01 Harlow, Glass, lot 5'")
    expect again.exit_code == 0 and lots(again.stdout) == ["3 a", "6 a"]
    lot_5_line = "Left out (struck): 2026-04-01 Harlow, Glass, lot 5: Cameo vase"
    expect again.stderr.lines() == [lot_2_line, lot_4_line, lot_5_line, ending]
  })
}

test "each archive's copy is judged by itself, whichever archive is slower" {
  scene(() => {
    (a_ms, b_ms) = each((0, 1000), (1000, 0))
    add_glass_archive(a_ms)
    add_archive("b", [glass(2, "2026-06-30", "Gallé vase")], delay_ms: b_ms)

    two = search("-n 2 {valuation}")
    expect two.exit_code == 0 and lots(two.stdout) == ["3 a", "2 b"] and accounts(two.stderr) == []

    one = search("-n 1 {valuation}")
    expect one.exit_code == 0
      and lots(one.stdout) == ["3 a"]
      and accounts(one.stderr) == [lot_2_line]
  })
}

test "the record doesn't wait for an archive that's ruled out" {
  scene(() => {
    add_glass_archive()
    add_archive("b")
    set_peer("b", :stall)
    start = Clock.now()
    run = search("-n 1 {valuation}")
    expect Clock.now() - start < 1s
    expect run.exit_code == 0
      and lots(run.stdout) == ["3 a"]
      and accounts(run.stderr) == [lot_2_line]
  })
}

test "if an archive fails, the record covers what was read, and comes first" {
  scene(() => {
    add_glass_archive(replies: [(1, status_404)])
    run = search("-n 2 {valuation}")
    expect run.exit_code == 1 and lots(run.stdout) == ["3 a"]
    expect run.stderr.lines() == [
      lot_2_line,
      "Unfinished: a (read back to 2026-06-30): responded with status 404",
      "Found 1 of 2 comparables. The list may be missing sales.",
    ]
  })
}

test "the reason is the first that applies, with the first --without as it was typed" {
  scene(() => {
    copies = [1, 2, 3].map(lot => glass(lot, "2026-01-05", "After Daum, in the style of Gallé"))
    add_archive("a", [copies[0], unsold(copies[1]), copies[2]], page_sizes: [3])
    words = "--without urn --without 'Style,\tOF' --without after"
    run = search("{words} --strike '2026-01-05 Harlow, Glass, lot 1'")
    expect accounts(run.stderr).map(line => copy line.cut(':').0)
      == ["Left out (struck)", "Left out (unsold)", "Left out (has \"Style,\u{fffd}OF\")"]
  })
}

test "a short list has a line for each left-out sale in the window" {
  scene(() => {
    add_glass_archive()
    (since, count, requests) = each(("2026-04-01", 4, 2), ("2026-03-01", 5, 3))
    run = search("--since {since}")
    listed = [1, 2, 3, 5, 6][..count].map(lot => "{lot} a")
    expect run.exit_code == 0 and lots(run.stdout) == listed and asked_at("a").size == requests
    expect run.stderr.lines()
      == [lot_4_line, "Found {count} of 10 comparables. The archives have no more that qualify."]
  })
}

test "an unsold lot gets its line without any option, and the summary allows for it" {
  scene(() => {
    add_glass_archive()
    expect search("-n 4").stderr.lines()
      == [lot_4_line, "Found 4 of 4 comparables. No archive has a newer one that qualifies."]
  })
}

test "with no option, the summary only speaks of sales that qualify if one has a line" {
  scene(() => {
    (may, april) = (glass(1, "2026-05-01", "Vase"), glass(2, "2026-04-01", "Vase"))
    add_archive("a", [unsold(may), april])
    line = "Left out (unsold): 2026-05-01 Harlow, Glass, lot 1: Vase"
    expect search("").stderr.lines()
      == [line, "Found 1 of 10 comparables. The archives have no more that qualify."]
    expect search("-n 1").stderr.lines()
      == [line, "Found 1 of 1 comparable. No archive has a newer one that qualifies."]

    add_archive("a", [may, unsold(april)])
    expect search("-n 1").stderr == "Found 1 of 1 comparable. No archive has a newer one.\n"
  })
}

test "an unsold copy of a sale that's listed doesn't change the summary" {
  scene(() => {
    add_archive("a", [unsold(sale(5, 1))])
    add_archive("b", [sale(5, 1)])
    expect search("").stderr == "Found 1 of 10 comparables. The archives have no more.\n"
  })
}

test "on the last sale's day, only what comes before it gets a line, whichever archive is slower" {
  scene(() => {
    stocks: List<List<Sale>> = [
      [unsold(sale(5, 9))],
      [unsold(sale(5, 3)), unsold(sale(5, 2)), sale(5, 4), unsold(sale(5, 1))],
      [unsold(sale(6, 7)), unsold(sale(5, 8))],
    ]
    for position, sales in stocks { add_archive("a{position}", sales, delay_ms: each(0, 1000)) }

    expect accounts(search("-n 1").stderr) == [(6, 7), (5, 9), (5, 3), (5, 2)].map(
      ((day, lot)) => "Left out (unsold): 2026-01-0{day} Harlow, A1, lot {lot}: Vase"
    )
  })
}

test "a sale has one line, for its first left-out copy, and none if another copy is listed" {
  scene(() => {
    for name in ["a", "b"] {
      first = Sale { ..unsold(sale(5, 1)), title: "First of {name}" }
      second = if name == "a" { unsold(sale(4, 2)) } else { sale(4, 2) }
      sales: List<Sale> = [first, unsold(sale(5, 1)), second]
      add_archive(name, sales, delay_ms: each(0, 1000))
    }

    run = search("")
    expect lots(run.stdout) == ["2 b"]
    expect accounts(run.stderr) == ["Left out (unsold): 2026-01-05 Harlow, A1, lot 1: First of a"]
  })
}

test "after an interrupt, the record covers what was read" {
  scene(() => {
    add_glass_archive(replies: [(2, FakeResponse { delay_ms: 9000 })])
    process = start_command(arguments(""))
    wait(2s)
    process.signal(:int)
    expect process.wait_for_exit(1s) == 130
    expect process.stderr().lines() == [
      lot_4_line,
      "Unfinished: a (read back to 2026-03-01): interrupted",
      "Found 5 of 10 comparables. The list may be missing sales.",
    ]
  })
}
