// Asks a server for one feed.
import url
import web
import ./feeds { Feed }
import ./plain_text

// What a server said identifies the version that it sent, so that it can later answer "unchanged".
pub data Validators { etag: Text? = none, last_modified: Text? = none }

pub type Answer =
  | fetched(Feed, Validators)
  | unchanged
  | failed(reason: Text)
  | timed_out(reason: Text)
  // The site wants fewer requests. It may say for how long.
  | turned_away(reason: Text, pause: Duration?)

pub spec fn Answer.is_success(self) -> Bool { self is :fetched(_, _) | :unchanged }

const accepted_types = "application/atom+xml, application/rss+xml, application/xml;q=0.9, */*;q=0.5"
pub const longest_pause = 24h * 30
const max_mebibytes = 16

// Redirects are only followed to `origins`.
pub fn ask(origins: [Url], address: Str, validators: Validators) -> Answer {
  var headers: List<(Str, Str)> = [("user-agent", "morning-digest"), ("accept", accepted_types)]
  if validators.etag is some(etag) { headers.push(("if-none-match", etag)) }
  if validators.last_modified is some(date) { headers.push(("if-modified-since", date)) }
  request = web.Request {
    headers,
    timeout: 30s,
    max_body: max_mebibytes << 20,
    max_redirects: 5,
    decompress: true,
    allow_close_delimited: true,  // A feed that's cut off doesn't parse.
  }

  result = web.send_listed(origins, web.full_url(address), request) catch e {
    return :failed("its address can't be used: {e.text()}")
  }

  if result is :too_large(_, _) {
    return :failed("its answer is too large (the limit is {max_mebibytes} MiB)")
  }

  if has_timed_out(result) { return :timed_out(result.describe()) }
  :response(response) = result else return :failed(result.describe())
  read_response(response, address, validators, Clock.now())
}

// Time can run out while connecting, even after a redirect, or before or during the answer.
fn has_timed_out(sent: web.SendResult) -> Bool {
  match sent {
    :not_sent(:timed_out) | :lost(:redirect_not_sent(:timed_out)) | :timed_out => true
    :truncated(_, cause) => cause is :timed_out | :stalled | :out_of_time
    else => false
  }
}

fn read_response(response: web.Response, address: Str, sent: Validators, now: Moment) -> Answer {
  location = if response.url.is_empty() { address } else { response.url[..] }
  reason = "the server answered {response.status}"
  pause = response.retry_after(now, longest_pause)
  match response.status {
    200 | 203 => {
      feed = feeds.parse(response.body, location, response.header("content-type") else "") catch e {
        return :failed(e.message)
      }

      :fetched(feed, validators_of(response))
    }
    304 if sent != Validators {} => :unchanged
    301 | 302 | 303 | 307 | 308 if response.header("location") is some(target) => {
      moved_to = plain_text.one_line(url.resolve(location, target) else target)
      :failed("it redirects to {moved_to}, so check its address in your settings")
    }
    410 => :failed("the server says that it's gone for good (410)")
    429 => :turned_away(reason, pause)
    503 if pause is not none => :turned_away(reason, pause)
    else => :failed(reason)
  }
}

fn validators_of(response: web.Response) -> Validators {
  Validators {
    etag: reusable(response, "etag"),
    last_modified: reusable(response, "last-modified"),
  }
}

// A value that can't be sent back would make every later request invalid.
fn reusable(response: web.Response, header: Str) -> Text? {
  value = try response.header(header)
  if not value.is_empty() and web.is_valid_header_value(value) { value } else { none }
}
