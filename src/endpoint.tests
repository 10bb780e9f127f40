import client
import fake_net
import tasks
import test_peers { Step, with_peers }
import ./samples { calendar_json, hearing, http_reply }

with fake_net, Http = client.new_pool(quiet: true)

data Exchange { replies: List<Reply>, requests: List<Text> }

// Fetches once for each step of the script, from a court that answers by it.
fn exchange(tag: Str?, script: [List<Step>]) -> Exchange {
  court = at("http://court:80/calendar?division=civil")
  var requests = List<Text>()
  outcome = with_peers(
    5m,
    [test_peers.Server { port: 80 }],
    [],
    (_, received) => {
      requests.push(test_peers.read_http_message(edit received) else return [])
      script[requests.size - 1]
    },
    () => {
      replies = script.map(_ => court.fetch(tag))
      _ = tasks.sleep(1s)  // The court may hang up after the fetch has all that it needs.
      replies
    },
  )
  expect outcome.unfinished_steps.is_empty() and requests.size == script.size
  Exchange { replies: outcome.result else panic("each fetch has a timeout"), requests }
}

fn one_hearing() -> Text { calendar_json([hearing("CV-1", "09:00", "10:00")]) }

test "the first fetch has no tag, and returns the calendar with its tag" {
  first = exchange(none, [http_reply(200, "ETag: W/\"v1\"\r\n", one_hearing())])
  expect first.requests[0].starts_with("GET /calendar?division=civil HTTP/1.1\r\n")
  expect not first.requests[0].contains("if-none-match")
  expect first.requests[0].contains("accept-encoding: gzip\r\n")
  expect first.replies[0].answer is :fresh(fetched)
    and fetched.tag == `W/"v1"`
    and fetched.listing.entries.values() == [:sound(hearing("CV-1", "09:00", "10:00"))]
}

test "the tag is sent back as it came, and a 304 means not modified" {
  again = exchange(`W/"v1"`, [http_reply(304)])
  expect again.requests[0].contains("if-none-match: W/\"v1\"\r\n")
  expect again.replies[0].answer is :not_modified and not again.replies[0].may_arrive_late
}

test "a 304 to a request with no tag is a failure" {
  expect exchange(none, [http_reply(304)]).replies[0].answer is :failed(_)
}

test "a tag that's missing or can't be sent back isn't kept" {
  headers = each("", "etag: \r\n", "etag: \"é\"\r\n", "etag: {"x".repeat(1025)}\r\n")
  reply = exchange(`"v1"`, [http_reply(200, headers, one_hearing())]).replies[0]
  expect reply.answer is :fresh(fetched) and fetched.tag is none
}

test "any other status is a failure, with no retry and no redirect" {
  status = each(206, 302, 404, 429, 503)
  reply = exchange(none, [http_reply(status, "location: /calendar\r\n", one_hearing())]).replies[0]
  expect reply.answer is :failed(_) and reply.may_arrive_late == (status == 503)
}

test "a calendar that's cut off is a failure" {
  head = each("content-length: 999\r\n", "")
  script: List<Step> = [
    test_peers.send(0, "HTTP/1.1 200 OK\r\n{head}\r\n{one_hearing().first_bytes(40)}"),
    Step { action: :close },
  ]
  expect exchange(none, [script]).replies[0].answer is :failed(_)
}

test "a body that's over the limit is a failure, even if it begins with a whole calendar" {
  response = web.Response { status: 200, body: copy one_hearing().bytes, truncated: true }
  expect answer_in(response, has_sent_tag: false) is :failed(_)
}

test "a gzipped calendar is read, unless it's damaged" {
  coding = each("gzip", "GZip", "x-gzip")
  packed = gzip.compress(one_hearing())
  replies = exchange(none, [packed, copy packed[..packed.size - 1]].map(body => {
    head = "HTTP/1.1 200 OK\r\ncontent-encoding: {coding}\r\ncontent-length: {body.size}\r\n\r\n"
    steps: List<Step> = [Step { action: :send(concat([head, body])) }]
    steps
  })).replies

  expect replies[0].answer is :fresh(fetched)
    and fetched.listing.entries.values() == [:sound(hearing("CV-1", "09:00", "10:00"))]
  expect replies[1].answer is :failed(_)
}

test "a request that gets no reply isn't sent again, and may arrive late" {
  silence: List<Step> = each([], [Step { action: :close }])
  reply = exchange(`"v1"`, [http_reply(304), silence]).replies[1]
  expect reply.answer is :failed(_) and reply.may_arrive_late
}

test "a busy court says how long to wait" {
  expect exchange(none, [http_reply(429, "retry-after: 90\r\n")]).replies[0].retry_after == 90s
}

test "a busy court's wait counts even if its error page breaks off" {
  script: List<Step> = [
    test_peers.send(0, "HTTP/1.1 429 Busy\r\nretry-after: 600\r\ncontent-length: 99\r\n\r\nSlow"),
    Step { action: :close },
  ]
  expect exchange(none, [script]).replies[0].retry_after == 10m
}

type ErrorStatus = Int where 400 <= it <= 599
type Wait = Int where 1 <= it <= 86_400

test "any error's wait counts, whatever becomes of its body" (status: ErrorStatus, seconds: Wait) {
  framing = each(
    "\r\nBusy",
    "content-length: 4\r\n\r\nBusy",
    "content-length: 99\r\n\r\nBusy",
    "content-length: 999999999\r\n\r\nBusy",
    "transfer-encoding: chunked\r\n\r\n4\r\nBusy\r\n",
    "transfer-encoding: chunked\r\n\r\nBusy\r\n",
    "content-encoding: gzip\r\ncontent-length: 4\r\n\r\nBusy",
  )
  ending: List<Step> = each([], [Step { action: :close }], [Step { action: :reset }])
  head = "HTTP/1.1 {status} Busy\r\nretry-after: {seconds}\r\n"
  script: List<Step> = [test_peers.send(0, head + framing)]
  late_ending = ending.map(step => Step { ..step, after_ms: 100 })
  expect exchange(none, [script + late_ending]).replies[0].retry_after == 1s * seconds
}

test "a court can't put the watcher off for more than a day" {
  wait = each("86401", "99999999999999999999999", "Fri, 31 Dec 9999 23:59:59 GMT")
  expect exchange(none, [http_reply(503, "retry-after: {wait}\r\n")]).replies[0].retry_after == 24h
}
