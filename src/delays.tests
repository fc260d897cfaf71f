import ./archives { one_sale, reply_to }

test "a delay is taken in full, with any refusal" {
  expect reply_to(web.reply(each(403, 429, 503), headers: [("retry-after", "172800")]))
    is :passing(_, 48h)
}

test "a delay that's given as a date goes by the archive's clock" {
  headers: [(Str, Str)] = [
    ("date", "Sun, 06 Nov 1994 08:49:00 GMT"),
    ("retry-after", "Sun, 06 Nov 1994 08:49:30 GMT"),
  ]
  expect reply_to(web.reply(503, headers: headers)) is :passing(_, 30s)
}

test "a delay that's given as a date goes by our clock if the reply's Date can't be read" {
  until = Moment.from_seconds(Clock.now().seconds() + 90)
  retry_after = time.format_http(until)
  headers: [(Str, Str)] = [(each("x-date", "date"), "today"), ("retry-after", retry_after)]
  reply = reply_to(web.reply(503, headers: headers))
  expect reply == :passing("responded with status 503", until - Clock.now())
}

test "a delay that's over, or blank, adds nothing to the usual pause" {
  retry_after = each("0", "0s", "Sun, 06 Nov 1994 08:49:30 GMT", "")
  expect reply_to(web.reply(429, headers: [("retry-after", retry_after)])) is :passing(_, 0s)
}

test "a delay that can't be read counts as 60 s, with any refusal" {
  retry_after = each("soon", "-5", "s", "3ss", "3 s", "500ms", "2m", ",")
  expect reply_to(web.reply(each(403, 429), headers: [("retry-after", retry_after)]))
    is :passing(_, 60s)
}

test "a blank Retry-After doesn't make a refusal worth retrying" {
  expect reply_to(web.reply(403, headers: [("retry-after", each("", " "))])) is :lasting(_)
}

test "a Retry-After that comes with a page is ignored" {
  expect reply_to(web.reply(200, one_sale, headers: [("retry-after", each("120", "soon"))]))
    == reply_to(web.reply(200, one_sale))
}

// One Retry-After value, and whether it's joined to the one before by a comma.
data Asked { seconds: Seconds, form: Form, is_joined: Bool }
type Seconds = Int where 0 <= it <= 119

type Form =
  | number
  | number_with_unit
  | date(Zone)
  | rfc850_date(Zone)
  | asctime_date
  | blank
  | nonsense(Nonsense)

table Zone  | written: Str {
  gmt       | "GMT"
  utc       | "UTC"
  lower_utc | "utc"
  offset    | "+0000"
}

type Nonsense = word | negative | other_zone | date_with_unit | not_utf8

// Writes a delay for a reply that was sent at 08:49:00.
fn Asked.written(self) -> List<u8> {
  clock = "08:{49 + @seconds / 60}:{(@seconds % 60).zero_pad(2)}"
  text = match @form {
    :number => "{@seconds}"
    :number_with_unit => "{@seconds}s"
    :date(zone) => "Sun, 06 Nov 1994 {clock} {zone.written}"
    :rfc850_date(zone) => "Sunday, 06-Nov-94 {clock} {zone.written}"
    :asctime_date => "Sun Nov  6 {clock} 1994"
    :blank => ""
    :nonsense(:word) => "soon"
    :nonsense(:negative) => "-{@seconds}"
    :nonsense(:other_zone) => "Sun, 06 Nov 1994 {clock} -0500"
    :nonsense(:date_with_unit) => "Sun, 06 Nov 1994 {clock} GMTs"
    :nonsense(:not_utf8) => return concat(["bient", [u8(0xf4)], "t"])
  }

  text.into_bytes()
}

test "the longest delay counts, however many there are and however they're written" (
  delays: [Asked],
  zone: Zone,
) {
  var lines = List<List<Asked>>()
  for asked in delays {
    if not asked.is_joined or lines.is_empty() { lines.push([]) }
    lines[lines.size - 1].push(asked)
  }

  var head = concat(["Date: Sun, 06 Nov 1994 08:49:00 {zone.written}\r\n"]), longest = 0
  for line in lines {
    head.append(concat(["Retry-After: ", line.map(asked => asked.written()).join(", "), "\r\n"]))
    if line is [Asked { form: :blank, .. }] { continue }

    readable = line.filter(asked => asked.form is not :blank and asked.form is not :nonsense(_))
    longest = max(longest, readable.map(asked => Int(asked.seconds)).max() else 60)
  }

  refused = web.Response { status: 429, headers: web.Headers { head } }
  expect reply_to(:response(refused)) == :passing("responded with status 429", 1s * longest)
}
