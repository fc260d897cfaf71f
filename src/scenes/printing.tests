// How unusual text is printed, whether it comes from an archive or from the command line.
import server/scenarios { Peers, peer_address, run_command, set_peer }
import ../sales { Sale }
import ../samples { sale, unsold }
import ./command { days, scene, search }
import ./fake_archives { FakeArchives, add_archive }

with scenarios, Peers = FakeArchives {}

// ## Wide cells

test "a title that's more than 80 columns wide only widens its own row" {
  scene(() => {
    (letters, width) = each((81, 10), (420, 10), (80, 80))
    long = "x".repeat(letters)
    titles: List<Text> = ["Vase", "Cameo vase", long]
    add_archive("north", List.filled_by(3, at => Sale { ..sale(5, at + 1), title: titles[at] }))

    expect search("").stdout.lines() == [
      "2026-01-05  1,200.00 GBP  {"Vase".pad_end(width)}  Harlow, A1, lot 1  north",
      "2026-01-05  1,200.00 GBP  {"Cameo vase".pad_end(width)}  Harlow, A1, lot 2  north",
      "2026-01-05  1,200.00 GBP  {long}  Harlow, A1, lot 3  north",
    ]
  })
}

// ## Control characters

test "a title can't add a line or control the terminal" {
  scene(() => {
    sly = Sale { ..sale(5, 1), title: "Vase\n2026-01-31\u{1b}[2J" }
    add_archive("north", [sly])
    run = search("")
    expect days(run.stdout) == [5] and not run.stdout.contains("\u{1b}")
  })
}

test "a sale's house, auction, lot and currency can't add a line or control the terminal" {
  scene(() => {
    sly = "x\n2026-01-31\u{1b}[2J"
    one = Sale { ..sale(5, 1), house: sly, auction: sly, lot: sly, currency: sly }
    add_archive("north", [one])
    run = search("")
    expect days(run.stdout) == [5] and not run.stdout.contains("\u{1b}")
  })
}

test "the lines about retries and unfinished archives can't add a line or control the terminal" {
  scene(() => {
    address = peer_address("north")
    set_peer("north", :status(503))
    name = "a\nb\u{1b}[2J\u{9b}\u{202e}"
    run = run_command("vase --attempts 2 -a '{name}={address}'")
    shown = "a\u{fffd}b\u{fffd}[2J\u{fffd}\u{fffd}"
    expect run.stderr.lines() == [
      "Retrying {shown} in 500ms: responded with status 503",
      "Unfinished: {shown}: responded with status 503, after 2 attempts",
      "Found 0 of 10 comparables. The list may be missing sales.",
    ]
  })
}

test "the line about a last try can't add a line or control the terminal" {
  scene(() => {
    address = peer_address("north")
    set_peer("north", :status(503))
    run = run_command("vase --attempts 1 --last-try -a 'a\nb\u{1b}[2J={address}'")
    expect run.stderr.lines()[0] == "Trying a\u{fffd}b\u{fffd}[2J one last time"
  })
}

test "a sale that's left out can't add a line or control the terminal" {
  scene(() => {
    sly = "x\n\u{1b}[2J\u{9b}\u{200e}"
    add_archive("x", [
      unsold(Sale { ..sale(5, 1), house: sly, auction: sly, lot: sly, title: sly }),
    ])
    shown = "x\u{fffd}\u{fffd}[2J\u{fffd}"
    expect search("").stderr.lines()[0]
      == "Left out (unsold): 2026-01-05 {shown}, {shown}, lot {shown}: {shown}"
  })
}

test "a direction mark is replaced in an Unfinished line, but dropped from an unused strike" {
  scene(() => {
    address = peer_address("north")
    set_peer("north", :down)
    sly = "a\u{200e}b\tc"
    run = run_command("vase -a '{sly}={address}' --attempts 1 --strike '2026-11-20 {sly}'")
    expect run.exit_code == 1 and run.stdout == ""
    expect run.stderr.contains("Unfinished: a\u{fffd}b\u{fffd}c: ")
    expect run.stderr.contains("Unused strike: 2026-11-20 ab\u{fffd}c\n")
  })
}
