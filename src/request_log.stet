// Reads a log whose lines are `KIND START END`.
import time
import ./spans { Span }

// `kind` is a position in the log's `kind_names`.
pub data Request { kind: Size, span: Span }

// A line that couldn't be read. `position` is the number of requests above it.
pub data DamagedLine { line_number: Int, position: Size }

pub type RequestLog {
  pub readonly requests: List<Request> = [],
  pub readonly damaged_lines: List<DamagedLine> = [],
  kinds: Map<Text, Size> = Map(),
  line_count: Int = 0,
}
  // Every request is of a kind that has a name, so going through the kinds reaches them all.
  claim every request in @requests { request.kind < @kinds.size }
  claim every position, entry in @kinds.entry_list() { entry.value == position }

pub fn RequestLog.new() -> RequestLog { RequestLog {} }

pub fn RequestLog.kind_names(self) -> List<Text> {
  claim every name in result { result.count_of(name) == 1 }
  claim every request in @requests { request.kind < result.size }

  @kinds.keys()
}

pub fn RequestLog.add_line(edit self, line: [u8]) {
  // A line is skipped, or is one request of the kind that it names, or is noted as damaged.
  claim if line.trim().is_empty() or line.trim().starts_with("#") {
    @requests == old @requests and @damaged_lines == old @damaged_lines
  } else if parse_line(line.trim()) is some((name, span)) {
    @requests.last() is some(added)
      and @requests == old @requests + [added]
      and added.span == span
      and @kind_names()[added.kind] == name
      and @damaged_lines == old @damaged_lines
  } else {
    @damaged_lines.last() is some(added)
      and @damaged_lines == old @damaged_lines + [added]
      and added.position == @requests.size
      and @requests == old @requests
  }

  // Earlier requests keep their kinds.
  claim (old self).kind_names().is_prefix_of(@kind_names())

  @line_count += 1
  content = line.trim()
  if content.is_empty() or content.starts_with("#") { return }

  (name, span) = parse_line(content) else {
    @damaged_lines.push(DamagedLine { line_number: @line_count, position: @requests.size })
    return
  }

  next_kind = @kinds.size
  @requests.push(Request { kind: @kinds.get_or_insert(name, next_kind), span })
}

// A kind is one word, so two lines that ran together can't pass for a request of a new kind.
fn parse_line(line: [u8]) -> (Str, Span)? {
  [kind, start_text, end_text] = line.words().list() else return none
  name = try kind.utf8()
  start = try parse_time(start_text)
  end = try parse_time(end_text)
  if end < start or name.chars.any(letter => letter.is_unsafe_to_print()) { return none }
  (name, Span { start, end })
}

fn parse_time(text: [u8]) -> Moment? { parse_unix_seconds(text) else time.parse(text) }

// A float would round the microseconds. Anything finer than those is dropped.
fn parse_unix_seconds(text: [u8]) -> Moment? {
  (whole, fraction) = text.cut('.')
  seconds = try whole.to_u64()
  if seconds > time.max_millis / 1000 { return none }  // RFC 3339 also ends with the year 9999.

  var moment = Moment.from_seconds(Int(seconds)), place = 1s
  for digit in (fraction else return moment) {
    place /= 10
    moment += place * (try digit.to_digit(10))
  }

  moment
}
