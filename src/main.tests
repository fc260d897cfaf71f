// How the command ends when it's interrupted, or its calls fail. Like the tests in scenes/, which
// has a file for each other subject, these run the real main against fake archives.
import sim
import unix
import server/scenarios { Peers, run_command, start_command, wait }
import ./sales { Sale }
import ./samples { Day, Lot, newest_of_all, stock }
import ./scenes/command { arguments, as_printed, days, printed, scene }
import ./scenes/fake_archives { FakeArchives, add_archive, busy_for, page_size, sold_on }

with scenarios, Peers = FakeArchives {}

// ## Interrupts

test "an interrupt prints what was found, and names just the archives that were unfinished" {
  scene(() => {
    add_archive("done", sold_on([20]))
    add_archive("dropped", sold_on([2, 1, 1]))
    add_archive("waiting", sold_on([30, 29, 28]), replies: [(1, busy_for(3600))])
    add_archive("silent", sold_on([31]), delay_ms: 9000)
    process = start_command(arguments("-n 3"))
    wait(2s)

    (signal, exit_code) = each((unix.SignalKind.int, 130), (:term, 143), (:hup, 129))
    process.signal(signal)
    expect process.wait_for_exit(1s) == exit_code
    expect days(process.stdout()) == [30, 29, 20]
    expect process.stderr().lines()[1..] == [
      "Unfinished: waiting (read back to 2026-01-29): interrupted",
      "Unfinished: silent: interrupted",
      "Found 3 of 3 comparables. The list may be missing sales.",
    ]
  })
}

test "whenever it's interrupted, it prints what it had, and names each archive that has better" (
  a: [(Day, Lot)],
  b: [(Day, Lot)],
  c: [(Day, Lot)],
) {
  scene(() => {
    // Each reply takes a whole number of seconds, and the interrupt comes between two of those.
    stocks = [stock(a), stock(b), stock(c)]
    seconds = Sim.below(6)
    var sent = List<List<Sale>>()
    for position, sales in stocks {
      seconds_per_page = 1 + Sim.below(3)
      add_archive("a{position}", sales, delay_ms: 1000 * seconds_per_page)
      sent.push(sales.first_items(page_size * (seconds / seconds_per_page)))
    }

    wanted = 1 + Sim.below(8)
    process = start_command(arguments("-n {wanted}"))
    wait(1s * seconds + 500ms)
    was_running = process.exit_code() is none
    if was_running { process.signal(:int) }
    expect process.wait_for_exit(1s) == if was_running { 130 } else { 0 }

    shown = printed(process.stdout())
    expect shown == newest_of_all(sent, wanted).map(as_printed)
    expect process.stderr().contains("Unfinished") == was_running
    for listing in newest_of_all(stocks, wanted) {
      expect shown.has(as_printed(listing))
        or process.stderr().contains("Unfinished: a{listing.archive}")
    }
  })
}

// ## Failed calls and lost output

test "output that's lost isn't taken for success" {
  scene(() => {
    add_archive("north", sold_on([9]), delay_ms: 1000)
    process = start_command(arguments(""), has_piped_output: true)
    process.close_output()
    expect process.wait_for_exit(5s) == 3
    expect process.stderr().contains("output was lost") and process.stderr().contains("Found 1 of")
  })
}

test "a summary that's lost isn't taken for one that was given" {
  scene(() => {
    add_archive("north", sold_on([9]))
    command = arguments("")
    run = simulate(replay: "error(Stderr.write, 1, failed(other))", () => run_command(command))
    expect run.exit_code == 3 and days(run.stdout) == [9]
  })
}

test "whatever fails, a sale is only missing if its archive is named" {
  scene(() => {
    stocks = [
      stock([(4, 1), (3, 1), (3, 2), (2, 1), (1, 1)]),
      stock([(4, 2), (4, 1), (3, 3), (3, 2), (3, 4), (1, 2)]),
      stock([(4, 3), (3, 4), (2, 2), (1, 3)]),
    ]
    for position, sales in stocks { add_archive("a{position}", sales) }

    // A command that's killed has no chance to print.
    command = arguments("-n 7 --attempts {each("1", "3", "1 --last-try")}")
    run = simulate(except: [:crash, :power_loss], () => run_command(command))

    // The faults include a table or a summary that can't be written.
    if run.stderr.contains("output was lost") or not run.stderr.contains("Found ") {
      expect run.exit_code == 3
      return
    }

    best = newest_of_all(stocks, 7)
    expect run.exit_code == if run.stderr.contains("Unfinished") { 1 } else { 0 }
    if run.exit_code == 0 { expect printed(run.stdout) == best.map(as_printed) }
    for listing in best {
      expect printed(run.stdout).has(as_printed(listing))
        or run.stderr.contains("Unfinished: a{listing.archive}")
    }
  })
}
