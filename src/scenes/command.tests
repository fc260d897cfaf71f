// Runs the command in a scene, and reads what it printed.
import server/scenarios { CommandResult, Peers, peer_address, run_command }
import ../main
import ../shortlist { Listing }
import ./fake_archives { FakeArchives }

with scenarios, Peers = FakeArchives {}

// Runs a story in which commands start the real main, on a simulated network and clock.
pub fn scene(story: fn()) { scenarios.run(main.main, autostart: false, story) }

// The arguments for a search of every archive that's been added.
pub fn arguments(options: Str) -> Text {
  addresses = Peers.by_name.keys().map(name => "-a {name}={peer_address(name)}")
  "'blue vase' {options} {addresses.join(" ")}"
}

pub fn search(options: Str) -> CommandResult { run_command(arguments(options)) }

// ## Reading what it printed

// Each printed sale, as its date, lot and archive.
pub fn printed(table: Str) -> List<Text> {
  table.lines().map(line => "{line[..10]} {line.words().list().last_items(2).join(" ")}")
}

pub fn as_printed(listing: Listing) -> Text {
  "{listing.sale.date} {listing.sale.lot} a{listing.archive}"
}

// Each printed sale, as its lot and archive.
pub fn lots(table: Str) -> List<Text> { printed(table).map(sale => copy sale[11..]) }

// The day of the month of each sale that was printed.
pub fn days(table: Str) -> List<Int> {
  table.lines().map(line => line[8..10].to_int() else panic("not a date"))
}

// The lines of the record, and those of the unused strikes.
pub fn accounts(stderr: Str) -> List<Text> {
  stderr.lines()
    .filter(line => line.starts_with("Left out") or line.starts_with("Unused strike"))
    .map(line => copy line)
}
