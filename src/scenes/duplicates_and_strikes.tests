// Names that read the same, in two copies of a sale or in a sale and a `--strike`.
import server/scenarios { Peers, peer_address, run_command, set_peer }
import ../sales { Sale }
import ../samples { glass, sale, unsold }
import ./command { accounts, lots, scene, search }
import ./fake_archives { FakeArchives, add_archive, sold_on }

with scenarios, Peers = FakeArchives {}

fn drouot(house: Str = "Hôtel Drouot", lot: Str = "41a") -> Sale {
  Sale { ..glass(41, "2026-11-20", "Vase"), house, lot }
}

fn drouot_copies() -> List<Sale> {
  [
    drouot("Ho\u{302}tel Drouot"),
    drouot("Hôtel\u{a0}Drouot"),
    drouot("Hôtel Drouot "),
    drouot("Hôtel Drouot\t"),
    drouot("Hôtel Drouot\u{200e}"),
    drouot("HÔTEL DROUOT"),
    drouot(lot: "41 A"),
  ]
}

// Archive a has lot 41a and an older sale, and b has just this one.
fn add_drouot_archives(other: Sale) {
  add_archive("a", [drouot(), glass(7, "2026-01-01", "Vase")])
  add_archive("b", [other])
}

// ## Duplicates

test "copies whose names read the same take one place" {
  scene(() => {
    add_drouot_archives(each(drouot_copies()))
    run = search("-n 2")
    expect run.exit_code == 0 and lots(run.stdout) == ["41a a", "7 a"]
    expect run.stdout.contains("  Hôtel Drouot, Glass, lot 41a  ")
  })
}

test "an accent or a hyphen still makes another sale" {
  scene(() => {
    add_drouot_archives(drouot(each("Hotel Drouot", "Hôtel-Drouot")))
    run = search("-n 2")
    expect run.exit_code == 0 and lots(run.stdout) == ["41a a", "41a b"]
  })
}

// ## Strikes

test "a struck sale is left out whichever archive has it, and that reason comes before unsold" {
  scene(() => {
    add_archive("a", [sale(9, 1), unsold(sale(8, 2)), sale(7, 3)], page_sizes: [3])
    add_archive("b", [sale(9, 1), sale(9, 11), sale(8, 2), sale(8, 1)], page_sizes: [4])
    run = search("--strike '2026-01-09 Harlow, A1, lot 1' --strike '2026-01-08 Harlow, A1, lot 2'")
    expect run.exit_code == 0 and lots(run.stdout) == ["11 b", "1 b", "3 a"]
    expect accounts(run.stderr) == [
      "Left out (struck): 2026-01-09 Harlow, A1, lot 1: Vase",
      "Left out (struck): 2026-01-08 Harlow, A1, lot 2: Vase",
    ]
  })
}

test "a strike has to read the same as what the table prints" {
  scene(() => {
    add_archive("a", [Sale { ..sale(9, 1), house: "Har\u{200e}low,\tLtd" }])

    expect search("").stdout.contains("  Harlow,\u{fffd}Ltd, A1, lot 1  ")
    expect search("--strike '2026-01-09 harlow,\u{fffd}Ltd, A1, lot 1'").stdout == ""
    expect search("--strike '2026-01-09 Harlow\u{fffd}Ltd, A1, lot 1'").stdout != ""
    expect search("--strike '2026-01-09 Harlow,\u{fffd}Ltd, A1, lot 1'").stdout == ""
  })
}

test "a strike leaves out every copy that reads the same, whether it's typed or copied" {
  scene(() => {
    other = each(drouot_copies())
    add_drouot_archives(other)
    row = run_command("'blue vase' -a b={peer_address("b")}").stdout
    copied = row.replace("  1,200.00 GBP  Vase ", "").trim_suffix("  b\n")

    run = search("-n 2 --strike '{each("2026-11-20  hôtel drouot, Glass, lot 41a ", copied)}'")
    expect run.exit_code == 0 and lots(run.stdout) == ["7 a"]
    expect run.stderr.lines() == [
      "Left out (struck): 2026-11-20 Hôtel Drouot, Glass, lot 41a: Vase",
      "Found 1 of 2 comparables. The archives have no more that qualify.",
    ]
  })
}

test "a strike is called unused if it matches no sale, or only one that the list doesn't reach" {
  scene(() => {
    add_archive("a", [glass(41, "2026-11-20", "Vase"), glass(7, "2026-01-01", "Vase")])
    (mistyped, too_old) = ("2026-11-20 Harlow, Glass, lot 14", "2026-01-01 Harlow, Glass, lot 7")
    run = search("-n 1 --strike '{mistyped}' --strike '{too_old}'")
    expect run.exit_code == 0 and lots(run.stdout) == ["41 a"]
    expect run.stderr.lines() == [
      "Unused strike: {mistyped}",
      "Unused strike: {too_old}",
      "Found 1 of 1 comparable. No archive has a newer one that qualifies.",
    ]
  })
}

test "each unused strike is given as it was typed, between the record and the unfinished archives" {
  scene(() => {
    add_archive("a", [unsold(glass(4, "2026-05-01", "Cameo vase"))])
    add_archive("x", sold_on([9]))
    set_peer("x", :down)
    typed = [
      "2026-11-20 Harlow, Glass, lot 41",
      "2026-11-20  HÔTEL Drouot, Glass, lot 41 A",
      "2026-11-20 Harlow, Glass, lot 41",
      "2026-11-20 x\n\u{1b}[2J\u{9b}\u{200e} ",
    ]
    run = search("--attempts 1 {typed.map(strike => "--strike '{strike}'").join(" ")}")
    lines = run.stderr.lines()
    expect run.exit_code == 1 and run.stdout == ""
    expect lines[..5] == [
      "Left out (unsold): 2026-05-01 Harlow, Glass, lot 4: Cameo vase",
      "Unused strike: {typed[0]}",
      "Unused strike: {typed[1]}",
      "Unused strike: {typed[2]}",
      "Unused strike: 2026-11-20 x\u{fffd}\u{fffd}[2J\u{fffd} ",
    ]
    expect lines.size == 7 and lines[5].starts_with("Unfinished: x: ")
  })
}
