// Drawn searches with windows, strikes and left-out sales, against a plain model of the list and
// the record.
import sim
import server/scenarios { Peers }
import ../sales { Sale }
import ../samples { Day, Lot, Spelling, unsold }
import ./command { accounts, printed, scene, search }
import ./fake_archives { FakeArchives, add_archive, page_size, status_404 }

with scenarios, Peers = FakeArchives {}

// One archive's copy of a sale. Most should qualify, so that lists fill up.
data Copied { day: Day, lot: Lot, kind: Kind, spelling: Spelling }

table Kind  | title: Str         | is_sold: Bool | is_after: Bool {
  plain     | "Vase"             | true          | false
  cameo     | "Cameo vase"       | true          | false
  afternoon | "Afternoon vase"   | true          | false
  imitation | "Vase, AFTER Daum" | true          | true
  passed    | "Urn"              | false         | false
  both      | "Urn after Daum"   | false         | true
}

// A strike that's copied from a row with this spelling, with one space after its date or two.
data Struck { day: Day, lot: Lot, spelling: Spelling, is_padded: Bool }

fn Struck.typed(self) -> Text {
  gap = if @is_padded { "  " } else { " " }
  "2026-01-0{@day}{gap}{@spelling.label}{@lot}"
}

data Choices { since: Day?, as_of: Day?, strikes: FewStrikes, has_without: Bool }
type FewStrikes = List<Struck> where it.size <= 3

fn Choices.options(self) -> Text {
  var options = if @has_without { "--without after" } else { "" }
  if @since is some(day) { options.add(" --since 2026-01-0{day}") }
  if @as_of is some(day) { options.add(" --as-of 2026-01-0{day}") }
  for strike in @strikes { options.add(" --strike '{strike.typed()}'") }
  options
}

fn Choices.are_refused(self) -> Bool { (@since else 1) > (@as_of else 4) }

fn Choices.reason(self, copied: Copied) -> Str? {
  if @strikes.any(strike => strike.day == copied.day and strike.lot == copied.lot) {
    return "struck"
  }

  if not copied.kind.is_sold { return "unsold" }
  if @has_without and copied.kind.is_after { `has "after"` } else { none }
}

fn Copied.as_sale(self) -> Sale {
  one = Sale { ..@spelling.sale(@day, @lot), title: @kind.title }
  if @kind.is_sold { one } else { unsold(one) }
}

// Goes down all the copies in the list's order until the list is full. Returns the list, as
// `printed` gives it, and the lines of `accounts`.
fn sift(stocks: [List<Copied>], choices: Choices, wanted: Int) -> (List<Text>, List<Text>) {
  if choices.are_refused() { return ([], []) }

  var all = List<(Int, Copied)>()
  for archive, copies in stocks { all.append(copies.map(copied => (archive, copied))) }

  var list = Map<(Int, Int), Text>(), lines = Map<(Int, Int), Text>()
  for (archive, copied) in all.sorted_by(((_, copied)) => -copied.day) {
    Copied { day, lot, kind, spelling } = copied
    if list.size == wanted { break }
    if day < (choices.since else 1) or day > (choices.as_of else 4) { continue }

    if choices.reason(copied) is some(reason) {
      line = "Left out ({reason}): 2026-01-0{day} {spelling.label}{lot}: {kind.title}"
      _ = lines.get_or_insert((day, lot), line)
    } else {
      _ = list.get_or_insert((day, lot), "2026-01-0{day} {lot} a{archive}")
    }
  }

  lines.retain((key, _) => not list.has(key))
  unused = choices.strikes.filter(strike => not lines.has((strike.day, strike.lot)))
  (list.values(), lines.values() + unused.map(strike => "Unused strike: {strike.typed()}"))
}

test "the list and the record are the model's, however the pages are cut and whoever is slow" (
  a: [Copied],
  b: [Copied],
  c: [Copied],
  choices: Choices,
) {
  scene(() => {
    stocks = [a, b, c].map(copies => copies.sorted_by(copied => -copied.day))
    for position, copies in stocks {
      // An archive may heed `until`, or not.
      latest = if Sim.below(2) == 0 { choices.as_of else 4 } else { 4 }
      add_archive(
        "a{position}",
        copies.filter(copied => copied.day <= latest).map(copied => copied.as_sale()),
        page_sizes: List.filled_by(Sim.below(8), _ => Sim.below(4)),
        delay_ms: Sim.below(3000),
      )
    }

    wanted = 1 + Sim.below(8)
    run = search("-n {wanted} --idle-pages {a.size + b.size + c.size + 8} {choices.options()}")
    expect run.exit_code == if choices.are_refused() { 2 } else { 0 }
    expect (printed(run.stdout), accounts(run.stderr)) == sift(stocks, choices, wanted)
  })
}

test "when archives fail partway, the list and the record are the model's for what they sent" (
  a: [Copied],
  b: [Copied],
  choices: Choices,
) {
  scene(() => {
    var sent = List<List<Copied>>()
    for position, drawn in [a, b] {
      copies = drawn.sorted_by(copied => -copied.day)
      pages = Sim.below(5)
      sent.push(copies.first_items(page_size * pages))
      add_archive(
        "a{position}",
        copies.map(copied => copied.as_sale()),
        delay_ms: Sim.below(3000),
        replies: [(pages, status_404)],
      )
    }

    wanted = 1 + Sim.below(8)
    run = search("-n {wanted} {choices.options()}")
    shown = (printed(run.stdout), accounts(run.stderr))
    expect shown == sift(sent, choices, wanted)

    // Nothing that wasn't sent matters, unless an archive is named.
    stocks = [a, b].map(copies => copies.sorted_by(copied => -copied.day))
    expect run.stderr.contains("Unfinished: ") or shown == sift(stocks, choices, wanted)
  })
}
