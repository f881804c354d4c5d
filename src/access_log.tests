import ./fixtures { span }

// Shows a request as its method and its path.
fn shown(format: Str, fields: [u8]) -> Text {
  line = concat(["2 1 ", fields])
  entry = AccessFormat("$msec $request_time {format}").parse(line) else return "damaged"
  method = entry.method else return "{entry.path}"
  "{method.utf8_lossy()} {entry.path}"
}

test "a path stops before the first question mark, and isn't decoded" {
  expect shown("$request", "GET /a?b=1?c HTTP/1.1") == "GET /a"
  expect shown("$request", "get /a%20b/../é#c HTTP/1.1") == "get /a%20b/../é#c"
  expect shown("$request", concat(["GET /a?", [0xff, 0x1b], " HTTP/1.1"])) == "GET /a"
}

test "the path comes from $request, or else from $request_uri with any method" {
  expect shown("$request_uri $request_method $request", "/b PUT GET /a HTTP/1.1") == "GET /a"
  expect shown("$request_uri $request_method $request", "/b PUT -") == "(malformed)"
  expect shown("$request_uri $request_method", "/b?c PUT") == "PUT /b"
  expect shown("$request_uri", "/b c?d") == "/b c"
  expect shown("$request_uri $request_uri", "/b /c") == "/b"
}

test "a request that isn't three words is malformed, and not damaged" {
  request = each("", "-", `\x16\x03\x01`, "GET /a", "GET /a b HTTP/1.1")
  expect shown("$request", request) == "(malformed)"
}

test "a request whose path is empty or unprintable is malformed, and has no method" {
  uris: List<List<u8>> = [
    concat(["?a"]),
    concat(["/\u{1b}[2J"]),
    concat(["/\u{202e}"]),
    ['/', 0xff],
  ]
  for uri in uris {
    expect shown("$request", concat(["GET ", uri, " HTTP/1.1"])) == "(malformed)"
    expect shown("$request_method $request_uri", concat(["GET ", uri])) == "(malformed)"
  }

  expect shown("$request_method $request_uri", "GET ") == "(malformed)"
}

fn span_of(format: Str, fields: Str) -> Span? {
  AccessFormat("$request_uri {format}").parse("/ {fields}")?.span
}

test "a request ends at the best time that the format has, and starts its length earlier" {
  line = "01/Jan/1970:01:00:05 +0100|1970-01-01T01:00:06+01:00|7.125|0.25"
  expect span_of("$time_local|$time_iso8601|$msec|$request_time", line) == span(6875ms, 7125ms)
  expect span_of("$time_local|$time_iso8601|$other|$request_time", line) == span(5750ms, 6s)
  expect span_of("$time_local|$other|$other|$request_time", line) == span(4750ms, 5s)
}

test "a bad time or length is damage, even if another field has a good time" {
  bad = each("", "-", "-1", "1e3", "1.x", "1 ", "1970-01-01T00:00:01Z", "1799000000000")
  expect span_of("$time_iso8601|$msec|$request_time", "1970-01-01T00:00:01Z|{bad}|1") is none
  expect span_of("$msec|$request_time", "9|{bad}") is none
  expect span_of("$time_iso8601|$request_time", "9|1") is none
}

test "refuses a local time that's cut short or can't be" {
  bad = each(
    "07/Jan/2027:21:00:05",
    "07/Jan/2027:21:00:05 +05",
    "07/Jan/2027:21:00:05 +0160",
    "07/Jan/2027:21:00:05 +9900",
    "07/Jan/2027:24:00:05 +0100",
    "07/Jam/2027:21:00:05 +0100",
    "29/Feb/2027:21:00:05 +0100",
  )
  expect parse_local_time(bad) is none
}

test "a local time reads back in any zone" (seconds: u32, quarter_hours: u8) {
  moment = Moment.from_seconds(seconds)
  minutes = 15 * (Int(quarter_hours) % 105 - 48)
  day = time.date(moment + 1m * minutes)
  clock = time.time_of_day(moment + 1m * minutes)
  month = "JanFebMarAprMayJunJulAugSepOctNovDec"[3 * day.month - 3..3 * day.month]
  hours = [clock.hour, clock.minute, clock.second].map(part => part.zero_pad(2)).join(":")
  sign = if minutes < 0 { "-" } else { "+" }
  offset = (minutes.abs() / 60 * 100 + minutes.abs() % 60).zero_pad(4)
  expect parse_local_time("{day.day.zero_pad(2)}/{month}/{day.year}:{hours} {sign}{offset}")
    == moment
}

test "a format is refused just if it lacks an end, a length or a path" {
  end = each("$time", "$msec", "$time_iso8601", "$time_local")
  length = each("$request_times", "$request_time")
  path = each("$uri $request_method", "$request", "$request_uri")
  missing = MissingFields {
    lacks_end: end == "$time",
    lacks_length: length == "$request_times",
    lacks_path: path == "$uri $request_method",
  }

  var refusal = MissingFields { lacks_end: false, lacks_length: false, lacks_path: false }
  _ = AccessFormat("{end} {length} {path}") catch MissingFields(e) { refusal = e }
  expect refusal == missing
}
