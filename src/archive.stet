// Asks one archive for samples and instruments, through the FDSN web services.
import system
import web
import ./catalog { Name }
import ./instruments { Epoch }
import ./miniseed { Record }
import ./patchwork { Request }
import ./spans { Span }
import ./utc

// One that's left out of this run is never asked. It stays in the list, since a resume needs its
// rank to judge the samples that it supplied before.
pub type Archive { pub readonly name: Name, pub readonly is_left_out: Bool, api: web.Client }

// `timeout` is how long the archive may be silent. A long reply may take any time while it flows.
pub fn Archive.new(name: Name, url: Url, timeout: Duration, is_left_out: Bool = false) -> Archive {
  Archive { name, is_left_out, api: web.Client { site: web.site(url), timeout } }
}

// Whatever could be read of an archive's answer, and what went wrong with the rest.
pub data Answer { records: List<Record> = [], epochs: List<Epoch> = [], problems: List<Text> = [] }

// Such as "IU ANMO -- BHZ 2011-03-11T05:55:34.000000 2011-03-11T06:49:54.000000".
fn selection_line(channel: Str, span: Span) -> Text {
  codes = channel.split('.').map(code => if code.is_empty() { "--" } else { code }).join(" ")
  "{codes} {utc.format(span.start).trim_suffix("Z")} {utc.format(span.end).trim_suffix("Z")}\n"
}

// After a `problem`, the body is the most that arrived in any one try.
data Download { body: List<u8>, maybe_truncated: Bool = false, problem: Text? = none }

fn Archive.query(self, service: Str, selection: Str) -> Download {
  body: web.Body = :bytes("text/plain", selection)
  request = web.Request { method: "POST", body, effect: :reads, max_body: system.no_limit }
  retry = web.Retry {
    max_attempts: 3,
    statuses: [429, 500, 502, 503, 504],
    first_delay: 1s,
    retry_truncated: true,
  }

  var received = List<u8>(), longest = List<u8>()
  outcome = web.with_retries(request, retry, () => {
    if received.size > longest.size { swap(edit received, edit longest) }
    received.clear()
    var call = @api.open("/fdsnws/{service}/1/query", request) catch failure { return failure }
    var piece = List<u8>()
    while (call.next(edit piece) catch failure { return failure }) { received.extend(piece) }
    :response(call.response)
  })

  // An archive that has nothing responds with 204. A 404 means that its address is wrong.
  match outcome {
    :response(response) if response.status is 200 | 204 => {
      Download { body: received, maybe_truncated: response.maybe_truncated }
    }
    else => {
      if received.size > longest.size { longest = received }
      Download { body: longest, problem: "{service} service: {outcome.describe()}" }
    }
  }
}

// Also returns whether the archive failed to answer.
fn Archive.samples(self, requests: [Request]) -> (Answer, Bool) {
  selection = requests.map(request => selection_line(request.channel, request.span)).join("")
  download = @query("dataselect", selection)
  miniseed.Reply { records, skipped } = take miniseed.read(download.body)

  var answer = Answer { records }
  if download.problem is some(problem) { answer.problems.push(problem) }
  if skipped.first() is some(first) {
    count = skipped.size.with_noun("record", "records")
    answer.problems.push("skipped {count}, first at byte {first.offset}: {first.problem.message}")
  }

  (answer, download.problem is not none)
}

data Unusable { problem: Text }

fn Archive.epochs(self, channels: [Text], span: Span) -> List<Epoch> {
  selection = channels.map(channel => selection_line(channel, span)).join("")
  download = @query("station", "level=channel\nformat=text\n{selection}")
  if download.problem is some(problem) { fail Unusable { problem } }

  // A line that's cut off before its end time would look like an epoch that's still open.
  if download.maybe_truncated and download.body.last() is some(last) and last != '\n' {
    fail Unusable { problem: "station service: the reply may be cut off" }
  }

  instruments.parse(download.body.utf8_lossy()) catch bad {
    fail Unusable { problem: "station service: can't read line {bad.number}" }
  }
}

// Asks for these spans' samples, and for the channels' instruments. Those matter even if there are
// no samples, as a check on the lower archives.
pub fn Archive.ask(self, requests: [Request], whole: Span, is_last: Bool) -> Answer {
  var (answer, has_failed) = @samples(requests)
  if answer.records.is_empty() and (is_last or has_failed) { return answer }

  channels = Set.of(requests.map(request => request.channel)).keys()
  answer.epochs = @epochs(channels, whole) catch unusable {
    answer.problems.push(unusable.problem)
    []
  }

  answer
}
