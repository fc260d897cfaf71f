// The archives that the scenes search, and the replies that they can be told to give.
import json
import server/scenarios { FakeResponse, PeerRequest, Peers, peer_address }
import ../archives { Cursor, Page }
import ../sales { Sale }
import ../samples { glass, sale, unsold }

pub const page_size = 2

// What `add_archive` was given, and the requests that have come since.
pub data FakeArchive {
  sales: List<Sale>,
  page_sizes: List<Int>,
  delay_ms: Int,
  replies: Map<Int, FakeResponse>,
  asked_at: List<Moment> = [],
  asked_until: List<Text?> = [],
  asked_for: List<Text?> = [],
}

pub shared type FakeArchives { pub by_name: Map<Text, FakeArchive> = Map() }

pub FakeArchives is Peers {
  fn respond(edit self, request: PeerRequest) -> FakeResponse {
    expect request.route == ["GET", "sales"] and request.query.get("q") == "blue vase"
    edit archive = @by_name.get(request.peer) else panic("no such archive")
    archive.asked_at.push(request.at)
    archive.asked_until.push(request.query.get("until"))
    archive.asked_for.push(request.query.get("cursor"))
    if archive.replies.get(archive.asked_at.size - 1) is some(reply) { return reply }

    // A cursor is a page's number and the position of its first sale.
    cursor = request.query.get("cursor") else "0-0"
    [number, start] =
      cursor.split('-').filter_map(part => part.to_int()) else panic("not our cursor")
    end = min(start + (archive.page_sizes.get(number) else page_size), archive.sales.size)
    has_more = end < archive.sales.size or number + 1 < archive.page_sizes.size
    page = Page {
      sales: archive.sales[start..end],
      next: if has_more { "{number + 1}-{end}" } else { none },
    }

    FakeResponse { body: json.encode(page), delay_ms: archive.delay_ms }
  }
}

with scenarios, Peers = FakeArchives {}

// Adds an archive that has these sales, or replaces the one of that name. `page_sizes` is for its
// first pages, and the rest have `page_size`. `replies` replaces the answers to some requests, by
// their number from 0.
pub fn add_archive(
  name: Str,
  sales: [Sale] = [],
  page_sizes: [Int] = [],
  delay_ms: Int = 0,
  replies: [(Int, FakeResponse)] = [],
) {
  Peers.by_name[name] = FakeArchive { sales, page_sizes, delay_ms, replies: Map.of_pairs(replies) }
  _ = peer_address(name)
}

// A sale on each of these days, for the archive that's added next. Its lot numbers are its own:
// the first archive's start at 100, and the second's at 200.
pub fn sold_on(days: [Int]) -> List<Sale> {
  first_lot = 100 * (Peers.by_name.size + 1)
  List.filled_by(days.size, at => sale(days[at], first_lot + at))
}

// Adds archive a, which has seven lots of Harlow, Glass, three to a page, and ignores `until`.
pub fn add_glass_archive(delay_ms: Int = 0, replies: [(Int, FakeResponse)] = []) {
  sales: List<Sale> = [
    glass(1, "2026-09-01", "Cameo vase"),
    glass(2, "2026-06-30", "Vase, AFTER Gallé"),
    glass(3, "2026-06-30", "Afternoon vase"),
    unsold(glass(4, "2026-05-01", "Cameo vase")),
    glass(5, "2026-04-01", "Cameo vase"),
    glass(6, "2026-03-01", "Cameo vase"),
    glass(7, "2026-02-01", "After Daum"),
  ]
  add_archive("a", sales, page_sizes: [3, 3], delay_ms: delay_ms, replies: replies)
}

// ## What an archive was asked

pub fn asked_at(name: Str) -> List<Moment> {
  (Peers.by_name.get(name) else panic("no such archive")).asked_at
}

pub fn asked_until(name: Str) -> List<Text?> {
  (Peers.by_name.get(name) else panic("no such archive")).asked_until
}

// The cursor of each request.
pub fn asked_for(name: Str) -> List<Text?> {
  (Peers.by_name.get(name) else panic("no such archive")).asked_for
}

// How long an archive was left alone before each request but the first, to the half second below.
pub fn pauses(name: Str) -> List<Duration> {
  times = asked_at(name)
  List.filled_by(times.size - 1, at => 500ms * ((times[at + 1] - times[at]).ms() / 500))
}

// ## Replies

pub const status_500 = FakeResponse { status: 500 }
pub const status_404 = FakeResponse { status: 404 }

// An archive that sends this twice is going round in a circle.
pub const same_page = FakeResponse { body: `{"sales":[],"next":"again"}` }

pub fn busy_for(seconds: Int) -> FakeResponse {
  FakeResponse { status: 429, headers: [("retry-after", "{seconds}")] }
}

pub fn page_reply(sales: [Sale], next: Cursor?) -> FakeResponse {
  FakeResponse { body: json.encode(Page { sales, next }) }
}

// Answers the first requests with these replies.
pub fn in_turn(replies: [FakeResponse]) -> List<(Int, FakeResponse)> {
  List.filled_by(replies.size, at => (at, replies[at]))
}

// Answers the requests that have these numbers with status 500.
pub fn failing(requests: [Int]) -> List<(Int, FakeResponse)> {
  requests.map(at => (at, status_500))
}
