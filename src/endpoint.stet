// One conditional request to a court's calendar endpoint.
import codec
import gzip
import sha256
import system
import web
import ./listings { Listing }

pub const timeout = 30s

// This only keeps a broken server from filling memory.
const max_calendar_bytes = 256 << 20

// A calendar, with the entity tag that it came with.
pub data Fetched { listing: Listing, tag: Text? }

pub type Answer = not_modified | fresh(Fetched) | failed(LogLine)

// `may_arrive_late` is set if the request could still be on its way to the court.
pub data Reply { answer: Answer, may_arrive_late: Bool, retry_after: Duration }

// `url_hash` stands for the URL in saved files, since the URL itself may hold a key.
pub type Endpoint { api: web.Client, pub readonly url_hash: Text }
  claim @api.retry is none and @api.network is some(network) and network.reuse is :never

// The court counts every request, so the client must never send one of its own accord. It has no
// retries, follows no redirects, and reuses no connection, since it resends a GET if that breaks.
pub fn at(url: Url) -> Endpoint {
  api = web.Client { site: web.site(url), timeout, network: web.Network { reuse: :never } }
  Endpoint { api, url_hash: codec.hex(sha256.sha256(url)) }
}

// A tag that couldn't be sent back would make every later request fail.
fn usable_tag(response: web.Response) -> Text? {
  tag = try response.header("etag")
  if 1 <= tag.size <= 1024 and tag.bytes.all(byte => byte is ' '..='~') { tag } else { none }
}

fn is_gzipped(response: web.Response) -> Bool {
  response.header("content-encoding") is some(coding) and coding.lower_ascii() is "gzip" | "x-gzip"
}

fn listing_in(response: web.Response) -> Listing {
  if not is_gzipped(response) { return listings.parse(response.body) }
  listings.parse(gzip.decompress(response.body, max_output: max_calendar_bytes))
}

fn answer_in(response: web.Response, has_sent_tag: Bool) -> Answer {
  // Only a 200 can replace the stored calendar.
  claim if result is :fresh(_) { response.status == 200 }
  claim (result is :not_modified) == (response.status == 304 and has_sent_tag)

  // A 200 with a whole calendar that can be read is never passed over, and its tag is its own.
  claim (result is :fresh(_))
    == (response.status == 200 and not response.truncated and listing_in(response) succeeds)
  claim if result is :fresh(fetched) {
    identical(fetched.listing, listing_in(response))
      and (fetched.tag is none or fetched.tag == response.header("etag"))
  }

  if response.status == 304 and has_sent_tag { return :not_modified }
  if response.status != 200 { return :failed("unexpected status {response.status}") }
  if response.truncated { return :failed("the calendar is too large") }

  listing = listing_in(response) catch e { return :failed("the calendar is invalid: {e}") }
  :fresh(Fetched { listing, tag: usable_tag(response) })
}

pub fn Endpoint.fetch(self, tag: Str?) -> Reply {
  // It sends one request at most, which follows no redirect and has the tag if there is one.
  claim Http.send.calls.size <= 1
  claim before web.Client.send(_, _, request) {
    request.max_redirects == 0
      and request.headers.filter(header => header.0 == "if-none-match").map(header => header.1)
        == if tag is some(known) { [known] } else { [] }
  }

  // The answer is the response's, and a request that may be on its way is never taken as over.
  claim any web.Client.send(_, _, _) returned sent {
    if sent is :response(response) {
      identical(result.answer, answer_in(response, tag is not none))
        and result.may_arrive_late == (response.status >= 500)
    } else {
      result.answer is :failed(_) and (result.may_arrive_late or sent is :not_sent(_))
    }
  }

  // The wait that an error asks for is passed on.
  claim any web.Client.send(_, _, _) returned sent {
    if sent is :response(response) and response.status >= 400 {
      any Clock.now returned now { result.retry_after == (response.retry_after(now) else 0s) }
    }
  }

  var headers: List<(Str, Str)> = [("accept", "application/json"), ("accept-encoding", "gzip")]
  if tag is some(known) { headers.push(("if-none-match", known)) }

  // An error's Retry-After has to get through even if its body is broken. Without `truncate_body`,
  // or with `decompress`, the client would drop the headers of such a response.
  sent = @api.send("/", web.Request { headers, max_body: max_calendar_bytes, truncate_body: true })
  :response(response) = sent else {
    answer = Answer.failed("{system.unquoted_line(sent.describe())}")
    return Reply { answer, may_arrive_late: sent is not :not_sent(_), retry_after: 0s }
  }

  Reply {
    answer: answer_in(response, tag is not none),
    // A gateway may give up on a request and still deliver it.
    may_arrive_late: response.status >= 500,
    retry_after: if response.status >= 400 {
      response.retry_after(Clock.now()) else 0s
    } else {
      0s
    },
  }
}
