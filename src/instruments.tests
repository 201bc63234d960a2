fn line(scale: Str, from: Int, to: Int, code: Str = "BHZ") -> Text {
  times = "{utc.format(from)}|{utc.format(to)}"
  "XX|ONE|--|{code}|0|0|0||||STS-2|{scale}||m/s||{times}\n"
}

fn spans_of(text: Str) -> List<(Int, Int)> { parse(text).map(e => (e.span.start, e.span.end)) }

test "an epoch gives its channel, its time and its instrument" {
  text = """
    #Network | Station | Location | Channel | Latitude | Longitude | Elevation | Depth | Azimuth
    IU|ANMO|00|BHZ|34.9|-106.5|1671.0|145.0|0.0|-90.0|KS-54000|3.27508E9|0.02|M/S|20.0|1970-01-01T00:00:01.0000|
    """
  instrument = Instrument {
    sensor: "KS-54000",
    scale: 3_275_080_000.0,
    scale_frequency: 0.02,
    units: "m/s",
    azimuth: 0.0,
    dip: -90.0,
    depth: 145.0,
  }

  span = Span { start: 1_000_000, end: Int.max_value() }
  expect parse(text) == [Epoch { channel: "IU.ANMO.00.BHZ", span, instrument, hertz: 20.0 }]
}

test "a number is the same however it's written, and so is a blank location" {
  expect parse(line("1.5E3", 0, 9)) == parse(line("1500", 0, 9).replace("--", "  "))
}

type Day = Int where -40_000 <= it <= 400_000  // from 1860 to 3065

test "a start or an end with no time is that date's midnight in UTC" (start: Day, end: Day) {
  text = line("1", start * utc.day, end * utc.day)
  midnight = "T00:00:00.000000Z"
  without_times = each(
    text.replace("{midnight}|", "|"),
    text.replace("{midnight}\n", "\n"),
    text.replace(midnight, ""),
  )
  expect spans_of(without_times)
    == if start < end { [(start * utc.day, end * utc.day)] } else { [] }
}

test "an epoch with no scale or no length describes nothing" {
  expect parse(line("", 0, 9) + line("1", 5, 5)) == []
}

type Time = Int where 0 <= it <= 9

test "a line with a scale of 0 changes nothing, wherever it is and however it's spelled" (
  others: List<(Time, Time, Bool)>,
  from: Time,
  to: Time,
) {
  text = others.map(((start, end, is_other)) => line(if is_other { "2" } else { "1" }, start, end))
  placeholder = line(each("0", "-0", "0.000E+00"), from, to)
  expect parse(placeholder + text.join("")) == parse(text.join(""))
  expect parse(text.join("") + placeholder) == parse(text.join(""))
}

test "where a channel's epochs disagree, neither counts" {
  expect spans_of(line("1", 0, 9) + line("2", 3, 5)) == [(0, 3), (5, 9)]
  expect spans_of(line("1", 0, 9) + line("1", 3, 5)) == [(0, 9), (3, 5)]
  expect spans_of(line("1", 0, 9) + line("2", 3, 5, "BHN")) == [(0, 9), (3, 5)]
}

fn giving_rate(text: Str) -> Text { text.replace("m/s||", "m/s|20|") }

test "however a time is cut into epochs with one rate and instrument, it's one epoch" (
  parts: List<(Time, Time)>,
) {
  text = parts.map(((start, end)) => line("1", start, end)).join("")
  told = parts.filter_map(((start, end)) => Span.of(start, end))
  expect spans_of(giving_rate(text)).sorted()
    == spans.merge(told).map(span => (span.start, span.end))
}

test "epochs that meet stay apart if they differ, or if the rate may have changed" {
  first = giving_rate(line("1", 0, 3))
  text = each(
    first + giving_rate(line("2", 3, 5)),
    first + giving_rate(line("1", 3, 5, "BHN")),
    first + line("1", 3, 5).replace("m/s||", "m/s|40|"),
    line("1", 0, 3) + line("1", 3, 5),
  )
  expect spans_of(text) == [(0, 3), (3, 5)]
}

test "epochs that disagree only on the rate don't count either" {
  faster = line("1", 3, 5).replace("m/s||", "m/s|40|")
  expect spans_of(line("1", 0, 9).replace("m/s||", "m/s|20|") + faster) == [(0, 3), (5, 9)]
}

test "a line that can't be read spoils the text" {
  bad = each(
    "<html>",
    line("NaN", 0, 9),
    line("big", 0, 9),
    line("1", 0, 9).replace("1970", "then"),
    line("1", 0, 9).replace("01-01T00:00:00.000000Z", "02-30"),
    line("1", 0, 9).replace("-01T00:00:00.000000Z", ""),
  )
  expect parse(line("1", 0, 9) + bad) fails BadLine { number: 2 }
}
