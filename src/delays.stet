// Reads the delay that a refusal asks for. A reply may have several Retry-After lines, and a line
// may have several values.
import time
import web
import ./archives { Reply }

// A guess at what an archive means by a Retry-After that can't be read.
const unreadable_delay = 60s

// The longest of the delays that a refusal asks for. A proxy may have added to the archive's own.
pub fn longest_in_reply(response: web.Response, now: Moment) -> Duration? {
  // A date in Retry-After is by the archive's clock, which ours may be ahead of.
  archive_now = if response.header("date") is some(date) {
    time.parse_http(date, now) else parse_utc_date(date, now)
  } else {
    none
  }

  // `headers.all` would leave out a line that isn't UTF-8.
  lines = response.headers.raw().filter(((name, _)) => name.equals_no_case_ascii("retry-after"))
  sent_at = archive_now else now
  var delays = List<Duration>()
  for at, (_, value) in lines {
    invariant delays == lines[..at].filter_map(line => delay_due(line.1, sent_at))

    if longest_in_line(value, sent_at) is some(delay) {
      delays.push(delay)
    } else if not value.trim().is_empty() {
      delays.push(unreadable_delay)
    }
  }

  delays.max()
}

// The longest delay that can be read in one line, whose values are joined by commas.
fn longest_in_line(value: [u8], sent_at: Moment) -> Duration? {
  if time.parse_retry_after(value, sent_at, limit: forever) is some(delay) { return delay }

  // A date may have a comma of its own, so each part is also tried with the one before it.
  text = value.utf8_lossy()
  parts = text.split(',').list()
  var pieces = List<Text>()
  for at, part in parts {
    pieces.push(part)
    if at > 0 { pieces.push("{parts[at - 1]},{part}") }
  }

  pieces.filter_map(piece => parse_value(piece.trim(), sent_at)).max()
}

// Reads one value: seconds, which may be followed by an s, or a date.
fn parse_value(text: Str, sent_at: Moment) -> Duration? {
  if text.strip_suffix("s") is some(seconds) {
    return time.parse_retry_after(seconds, sent_at: none, limit: forever)
  }

  time.parse_retry_after(with_gmt(text), sent_at, limit: forever)
}

fn parse_utc_date(text: Str, now: Moment) -> Moment? { time.parse_http(with_gmt(text), now) }

// HTTP only allows GMT at the end of a date, but some archives write UTC or +0000.
fn with_gmt(text: Str) -> Text {
  (rest, some(zone)) = text.cut_last(' ') else return text
  if zone.equals_no_case_ascii("UTC") or zone == "+0000" { "{rest} GMT" } else { text }
}

// ## What the claims hold this code to

// Whether acting on this reply would honor any delay that the archive asked for.
pub spec fn keeps_delay(reply: Reply, outcome: web.SendResult, now: Moment) -> Bool {
  match outcome {
    :response(response) if response.status != 200 => {
      sent_at = if response.header("date") is some(date) {
        time.parse_http(date, now) else parse_utc_date(date, now) else now
      } else {
        now
      }

      // These are all the lines, whatever bytes they hold.
      lines = response.headers.raw().filter(((name, _)) => name.equals_no_case_ascii("retry-after"))

      // None is cut short, and one that stands alone isn't stretched either.
      every (_, value) in lines {
        if delay_due(value, sent_at) is some(due) {
          reply is :passing(_, delay) and delay >= due and (lines.size > 1 or delay == due)
        }
      }
    }

    // A refusal whose headers weren't seen isn't retried.
    :truncated(status, _) | :too_large(status, _) if status != 200 => reply is :lasting(_)
    else => true
  }
}

// What a Retry-After line counts as. Only a blank one may be passed over.
spec fn delay_due(value: [u8], sent_at: Moment) -> Duration? {
  if time.parse_retry_after(value, sent_at, limit: forever) is some(delay) { return delay }
  if longest_in_line(value, sent_at) is some(delay) { return delay }
  if value.trim().is_empty() { none } else { 60s }
}
