import ./sample_records { encode_record }
import ./sample_times { ms }

const description = "XX|ONE||BHZ|0|0|0|0|0|-90|STS-2|1500|1|m/s|1|1970-01-01T00:00:00|\n"

fn one_record(start: Int = 0) -> List<u8> { encode_record("XX.ONE..BHZ", start, 1, [7, 8]) }

fn ok(body: [u8], maybe_truncated: Bool = false) -> web.SendResult {
  :response(web.Response { status: 200, body, maybe_truncated })
}

// A reply whose connection breaks after this much of its body.
fn broken(body: [u8]) -> web.SendResult {
  :response(web.Response { status: 200, body, truncated: true })
}

// Asks for two gaps, and returns the answer and the requests that were sent.
fn ask_with(
  replies: List<web.SendResult>,
  is_last: Bool = false,
) -> (Answer, List<web.SentRequest>) {
  var http = web.FakeHttp { replies }
  requests = [ms(0, 1500), ms(2500, 4000)].map(span => Request { channel: "XX.ONE..BHZ", span })
  answer = with Http = edit http {
    Archive.new("best", "https://archive.example", 30s).ask(requests, ms(0, 9000), is_last)
  }

  (answer, http.sent)
}

test "all the gaps go in one request, and the instruments are asked for next" {
  (answer, sent) = ask_with([ok(one_record()), ok(description)])
  expect answer.records.size == 1 and answer.epochs.size == 1 and answer.problems == []
  expect sent.map(request => request.url) == [
    "https://archive.example/fdsnws/dataselect/1/query",
    "https://archive.example/fdsnws/station/1/query",
  ]
  expect sent[0].body.utf8() == """
    XX ONE -- BHZ 1970-01-01T00:00:00.000000 1970-01-01T00:00:01.500000
    XX ONE -- BHZ 1970-01-01T00:00:02.500000 1970-01-01T00:00:04.000000

    """
  expect sent[1].body.utf8() == """
    level=channel
    format=text
    XX ONE -- BHZ 1970-01-01T00:00:00.000000 1970-01-01T00:00:09.000000

    """
}

test "however many gaps there are, each is asked for" {
  var http = web.FakeHttp { replies: [web.reply(204)] }
  requests =
    List.filled_by(10_000, at => Request { channel: "XX.ONE..BHZ", span: ms(at * 2, at * 2 + 1) })
  _ = with Http = edit http {
    Archive.new("best", "https://archive.example", 30s).ask(requests, ms(0, 20_000), is_last: true)
  }

  lines = http.sent[0].body.utf8_lossy().lines().map(line => copy line)
  expect Set.of(lines).size == 10_000
  expect lines.last() == "XX ONE -- BHZ 1970-01-01T00:00:19.998000 1970-01-01T00:00:19.999000"
}

test "an archive that has nothing isn't a problem, but a wrong address is" {
  (nothing, sent) = ask_with([web.reply(204)], is_last: true)
  expect nothing == Answer {} and sent.size == 1
  expect ask_with([web.reply(404)]).0.problems == ["dataselect service: answered 404"]
}

test "an archive that answers with no usable samples is still asked for its instruments" {
  (reply, problems) = each((web.reply(204), 0), (ok(""), 0), (ok(one_record()[..100]), 1))
  (answer, _) = ask_with([reply, ok(description)])
  expect answer.epochs.size == 1 and answer.problems.size == problems
}

test "a busy archive is tried three times" {
  (answer, _) = ask_with([web.reply(503), web.reply(500), ok(one_record()), ok(description)])
  expect answer.records.size == 1 and answer.problems == []

  (failed, sent) = ask_with([web.reply(503), web.reply(503), web.reply(503)])
  expect failed.problems.size == 1 and sent.size == 3
}

test "the sound part of a damaged reply is kept" {
  (answer, _) = ask_with([ok(one_record() + one_record()[..100]), ok(description)])
  expect answer.records.size == 1 and answer.epochs.size == 1
  expect answer.problems == ["skipped 1 record, first at byte 512: it's cut off"]
}

test "the records of a reply that broke off are kept, though the next tries fail" {
  (answer, _) = ask_with([broken(one_record()), web.reply(503), web.reply(503), ok(description)])
  expect answer.records.size == 1 and answer.epochs.size == 1
  expect answer.problems == ["dataselect service: answered 503"]
}

type RecordCount = Int where 0 <= it <= 4

// One try at a reply of four records.
type Try = whole | breaks_after(RecordCount) | busy

fn Try.record_count(self) -> Int {
  match self {
    :whole => 4
    :breaks_after(count) => count
    :busy => 0
  }
}

test "however the tries end, each record that arrived is kept once" (tries: [Try; 3]) {
  made = tries[..(tries.find(:whole) else 2) + 1]
  replies = made.map(attempt => {
    body = List.filled_by(attempt.record_count(), at => one_record(at)).flat_map(bytes => bytes)
    match attempt {
      :whole => ok(body)
      :breaks_after(_) => broken(body)
      :busy => web.reply(503)
    }
  })

  (answer, _) = ask_with(replies + [ok(description)])
  expect answer.records.size == made.map(attempt => attempt.record_count()).max()
  expect answer.problems.is_empty() == made.has(:whole)
}

test "a description that's unreadable, or may be cut off, isn't used" {
  (reply, problem) = each(
    (ok("<html>"), "station service: can't read line 1"),
    (ok(description.trim(), maybe_truncated: true), "station service: the reply may be cut off"),
  )
  (answer, _) = ask_with([ok(one_record()), reply])
  expect answer.epochs == [] and answer.problems == [problem]
}

// A sample is only used if all three agree on its channel's name.
test "a station, its records and its epochs share a name, however each spells the location" {
  (location, spellings) =
    each(("", ["", "--", "  "]), ("0", ["0", "0 ", " 0"]), ("A1", ["A1", "A1", "A1"]))
  (listed, recorded, described) =
    (spellings[each(0..3)], spellings[each(0..3)], spellings[each(0..3)])

  list = "network,station,location,band,latitude,longitude\nXX,ONE,{listed},BH,0,0"
  (answer, _) = ask_with([
    ok(encode_record("XX.ONE.{recorded}.BHZ", 0, 1, [7])),
    ok(description.replace("ONE||", "ONE|{described}|")),
  ])

  name = "XX.ONE.{location}.BHZ"
  expect answer.records[0].channel == name and answer.epochs[0].channel == name
  expect catalog.parse_stations(list)[0].full_channel_names()[0] == name
}
