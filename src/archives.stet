// The HTTP interface that all the archives share. README.md describes it.
import gzip
import json { Json }
import time
import web
import ./delays
import ./sales { Name, Sale, needs_currency }

const max_page_bytes = 16 << 20

pub type Archive { pub readonly name: Text, api: web.Client }
  // The client doesn't retry, since each new attempt has to be checked against the dates seen.
  claim @api.retry is none
  // Nor does it keep connections, since it would send a request again if one of those were closed.
  claim @api.network is some(network) and network.reuse is some(:never)
  // Connecting may use all of an attempt's time. The client still ends a TLS handshake after 25 s.
  claim @api.network is some(network) and @api.timeout == network.connect_timeout

pub type Cursor = Text where not it.is_empty(), "can't be empty"

// `next` asks for the following page, and is none on the last.
pub data Page is Json { sales: List<Sale>, next: Cursor? }

// What came of one request. A failure is either passing or lasting.
pub type Reply =
  | page(Page)
  | passing(reason: Text, delay: Duration)  // It may work again, after at least this delay.
  | lasting(reason: Text)
  | canceled

pub fn Archive.new(name: Str, url: Url, timeout: Duration) -> Archive {
  network = web.Network { reuse: :never, connect_timeout: timeout }
  Archive { name, api: web.Client { site: web.site(url), timeout, network } }
}

// Makes one attempt to get a page. With no cursor, it's the first page. The archive may
// skip the sales after `until`, but needn't.
pub fn Archive.request_page(self, query: Str, cursor: Cursor?, until: time.Date? = none) -> Reply {
  claim web.Http.send.calls.size <= 1

  // Without `truncate_body`, a refusal whose body broke off would lose its Retry-After header.
  // With `decompress`, so would one whose gzip is damaged, which is why `page_body` undoes that.
  claim before web.Client.send(_, _, request) { request.truncate_body and not request.decompress }

  claim last web.Client.send returned outcome
    and last read_reply(given) returned reply
    and identical(given, outcome)
    and reply == result

  var path: Url = "/sales?q={query}"
  if until is some(date) { path = path.add_query_param("until", "{date}") }
  path = path.add_query_param("cursor", cursor)

  request = web.Request {
    headers: [("accept-encoding", "gzip")],
    max_body: max_page_bytes,
    truncate_body: true,
    allow_close_delimited: true,  // A page's JSON shows whether it's whole.
  }

  read_reply(@api.send(path, request))
}

fn read_reply(outcome: web.SendResult) -> Reply {
  claim last Clock.now returned now and delays.keeps_delay(result, outcome, now)

  // A page is passed on just as it was decoded, and only from a whole reply that says 200.
  claim if result is :page(page) {
    outcome is :response(response)
      and response.status == 200
      and not response.truncated
      and last json.decode<Page> returned decoded
      and decoded == page
  }

  now = Clock.now()
  match outcome {
    :response(response) => if response.status == 200 {
      read_page(response)
    } else {
      refusal(response, now)
    }
    :canceled(_) => :canceled
    :timed_out | :not_sent(:timed_out) => :passing("timed out", 0s)
    :not_sent(why) if why.is_lasting() => :lasting(outcome.describe())
    :invalid(_) | :too_large(_, _) => :lasting(outcome.describe())
    :not_sent(_) | :lost(_) | :truncated(200, _) => :passing(outcome.describe(), 0s)
    // This refusal came without its headers, so a retry might break a delay that it asked for.
    :truncated(_, _) => :lasting(outcome.describe())
  }
}

fn refusal(response: web.Response, now: Moment) -> Reply {
  reason = "responded with status {response.status}"
  if delays.longest_in_reply(response, now) is some(delay) { return :passing(reason, delay) }
  if response.status is 408 | 425 | 429 | 500..=599 {
    :passing(reason, 0s)
  } else {
    :lasting(reason)
  }
}

fn read_page(response: web.Response) -> Reply {
  body = page_body(response) catch problem {
    return match problem {
      :too_large => :lasting("sent a page that's too large")
      :broke_off => :passing("its page broke off", 0s)
    }
  }

  page = json.decode<Page>(body) catch e {
    reason = "sent a page that can't be read: {naming_the_field(e, body)}"

    // A reply with no length may have been cut off, unless its JSON is whole.
    may_be_cut_off = response.maybe_truncated and e.cause is :not_json
    return if may_be_cut_off { :passing(reason, 0s) } else { :lasting(reason) }
  }

  :page(page)
}

data Priced is Json { currency: Name }

// The decoder blames the whole sale if its price has no currency. This says what's wrong with that
// field, as the decoder does for any other.
fn naming_the_field(error: json.Error, body: [u8]) -> json.Error {
  if error.reason != needs_currency { return error }

  {
    page = json.parse(body)
    for sale in page.at("sales").items() {
      if sale.at("price").has_value() { _ = sale.decode<Priced>() }
    }
  } catch e {
    return if e.cause is :not_json { error } else { e }
  }

  error
}

type BodyProblem = too_large | broke_off

fn page_body(response: web.Response) -> List<u8> {
  // With `truncate_body`, `response.end` doesn't say why a body was cut, but its size does.
  if response.truncated {
    fail if response.body.size >= max_page_bytes { BodyProblem.too_large } else { :broke_off }
  }

  encoding = (response.header("content-encoding") else "identity").lower_ascii()
  if encoding != "gzip" and encoding != "x-gzip" { return response.body }

  gzip.decompress(response.body, max_output: max_page_bytes) catch e {
    fail if e is :too_big { BodyProblem.too_large } else { :broke_off }
  }
}
