import ./samples { sale }

pub const one_sale = """
  \{"sales": [\{"date": "2026-01-05", "house": "Harlow", "auction": "A1", "lot": "7",
  "title": "Vase", "price": 1200, "currency": "GBP", "extra": true}], "next": "p2"}
  """

fn north() -> Archive { Archive.new("north", "https://north.example/v1", 5s) }

pub fn reply_to(outcome: web.SendResult) -> Reply {
  with Http = web.FakeHttp { replies: [outcome] } { north().request_page("vase", none) }
}

test "a page is read" {
  expect reply_to(web.reply(200, one_sale)) == :page(Page { sales: [sale(5, 7)], next: "p2" })
  expect reply_to(web.reply(200, each(`{"sales":[]}`, `{"sales":[],"next":null}`)))
    == :page(Page { sales: [], next: none })
}

test "the search and the cursor can hold any text" {
  var http = web.FakeHttp { replies: [web.reply(200, one_sale)] }
  with Http = edit http { _ = north().request_page("Gallé & co", "a+b=/#") }
  expect http.sent[0].url
    == "https://north.example/v1/sales?q=Gall%C3%A9%20%26%20co&cursor=a%2Bb%3D%2F%23"
}

test "a page that breaks the interface isn't worth asking for again" {
  body = each(
    "<html>",
    "\{}",
    one_sale.replace("01-05", "02-30"),
    one_sale.replace("Harlow", " "),
    one_sale.replace("1200", "-1"),
    one_sale.replace("p2", ""),
  )
  expect reply_to(web.reply(200, body)) is :lasting(_)
}

test "an unsold lot needs no price and no currency" {
  price = each(`"price": null, `, "")
  currency = each(`"currency": "GBP", `, `"currency": null, `, `"currency": "", `, "")
  body = one_sale.replace(`"price": 1200, "currency": "GBP", `, price + currency)
  expect reply_to(web.reply(200, body)) is :page(Page { sales: [Sale { price: none, .. }], .. })
}

test "a sale that has a price still needs a currency, even after an unsold lot" {
  (currency, problem) = each(
    ("", "is needed"),
    (`, "currency": null`, "is null"),
    (`, "currency": " "`, "can't be blank"),
  )
  lot = `"date": "2026-01-05", "house": "Harlow", "auction": "A1", "lot": "7", "title": "Vase"`
  unsold = "\{{lot}}, \{{lot}, \"price\": null}"
  body = "\{\"sales\": [{unsold}, \{{lot}, \"price\": 0{currency}}]}"
  expect reply_to(web.reply(200, body))
    == :lasting("sent a page that can't be read: \"sales[2].currency\": {problem}")
}

test "a page that may have been cut off is worth asking for again" {
  body = copy one_sale.bytes[..40]
  response = each(
    web.Response { status: 200, body, maybe_truncated: true },
    web.Response { status: 200, body, truncated: true },
  )
  expect reply_to(:response(response)) is :passing(_, _)
}

// A reply that has no length, so only the connection closing marks its end.
fn unmarked_reply(body: [u8]) -> web.SendResult {
  :response(web.Response { status: 200, body, maybe_truncated: true })
}

test "a whole page that breaks the interface isn't taken for one that was cut off" {
  expect reply_to(unmarked_reply(one_sale.replace("1200", "-1"))) is :lasting(_)
}

test "whole JSON is judged the same, whether or not the reply gives its length" {
  field = each(`"2026-01-05"`, `"Harlow"`, `"7"`, `"Vase"`, "1200", `"price"`, `"sales"`, `"p2"`)
  value = each(`""`, `"lot"`, `"2026-02-30"`)
  body = one_sale.replace(field, value)
  expect reply_to(unmarked_reply(body)) == reply_to(web.reply(200, body))
}

test "a page with no length is asked for again, wherever it's cut off" {
  // Some of these values would break the interface if they ended at the cut.
  body =
    one_sale.replace("1200", "1.2005e3").replace("Vase", `Gallé \u00e9`).replace("true", "null")
  expect reply_to(unmarked_reply(body)) is :page(_)
  for cut in 0..body.size {
    expect reply_to(unmarked_reply(body.bytes[..cut])) is :passing(_, 0s)
  }
}

test "a page may fill 16 MiB, and one that's larger isn't worth asking for again" {
  largest = `{"sales":[]}`.pad_end(16 << 20)
  expect reply_to(web.reply(200, largest)) is :page(_)
  expect reply_to(web.reply(200, largest + " ")) == :lasting("sent a page that's too large")
}

fn compressed_reply(take body: List<u8>, encoding: Str = "gzip") -> web.SendResult {
  headers = web.Headers.of([("content-encoding", encoding)])
  :response(web.Response { status: 200, headers, body })
}

test "a page may be compressed" {
  var http = web.FakeHttp {
    replies: [compressed_reply(gzip.compress(one_sale), each("gzip", "GZIP", "x-gzip"))],
  }

  with Http = edit http {
    expect north().request_page("vase", none) == :page(Page { sales: [sale(5, 7)], next: "p2" })
  }

  expect http.sent[0].header("accept-encoding") == "gzip"
}

test "a compressed page is asked for again if it's damaged, but not if it's too large" {
  expect reply_to(compressed_reply(gzip.compress(one_sale)[..40])) is :passing(_, 0s)
  expect reply_to(compressed_reply(gzip.compress(one_sale.pad_end((16 << 20) + 1))))
    == :lasting("sent a page that's too large")
}

test "a reply that broke off is asked for again, unless it may have asked for a delay" {
  expect reply_to(:truncated(200, :ended_early)) is :passing(_, 0s)
  expect reply_to(:truncated(each(202, 302), :ended_early)) is :lasting(_)
}

test "only some failures may pass" {
  expect reply_to(web.reply(each(408, 425, 429, 500, 503, 599))) is :passing(_, 0s)
  expect reply_to(each(:timed_out, :lost(:no_response))) is :passing(_, 0s)
  expect reply_to(web.reply(each(204, 301, 400, 403, 404))) is :lasting(_)
  expect reply_to(each(:not_sent(:tls_mismatch), :invalid("bad"), :too_large(200, :headers)))
    is :lasting(_)
}
