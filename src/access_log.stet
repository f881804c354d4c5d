// Reads a request from a line of nginx's access log.
import system
import time
import zone
import ./entries { Entry, parse_seconds, parse_unix_seconds, printable }
import ./layouts { Layout }
import ./spans { Span }

const malformed_path = "(malformed)"

// The fields that can say when a request ended, with the best first.
type EndField = msec | time_iso8601 | time_local

// Each number is a position among the layout's fields.
type Target = request(at: Size) | uri(at: Size, method_at: Size?)

pub type AccessFormat {
  layout: Layout,
  end_field: EndField,
  end_at: Size,
  length_at: Size,
  target: Target,
}

pub data MissingFields { lacks_end: Bool, lacks_length: Bool, lacks_path: Bool }

MissingFields is Shown {
  fn text(self) -> LogLine {
    var needs = List<Text>()
    if @lacks_end { needs.push("an end ($msec, $time_iso8601 or $time_local)") }
    if @lacks_length { needs.push("a length ($request_time)") }
    if @lacks_path { needs.push("a path ($request or $request_uri)") }
    "needs {system.unquoted_line(needs.join(" and "))}"
  }
}

pub fn AccessFormat.new(text: Str) -> AccessFormat {
  layout = Layout(text)
  ends = EndField.all.filter_map(field => (field, try layout.position_of(field.name)))
  found = (ends.first(), layout.position_of("request_time"), target_in(layout))
  (some((end_field, end_at)), some(length_at), some(target)) = found else fail MissingFields {
    lacks_end: found.0 is none,
    lacks_length: found.1 is none,
    lacks_path: found.2 is none,
  }

  AccessFormat { layout, end_field, end_at, length_at, target }
}

fn target_in(layout: Layout) -> Target? {
  if layout.position_of("request") is some(at) { return :request(at) }
  :uri(try layout.position_of("request_uri"), layout.position_of("request_method"))
}

// Returns none if the line is damaged.
pub fn AccessFormat.parse(self, line: [u8]) -> Entry? {
  from line

  values = try @layout.split(line)
  end = try @end_field.parse(values[@end_at])
  span = Span { start: end - (try parse_seconds(values[@length_at])), end }

  // The server did work for a request that made no sense, and the log lost nothing.
  @target.entry(values, span) else Entry { path: malformed_path, span }
}

fn EndField.parse(self, text: [u8]) -> Moment? {
  match self {
    :msec => parse_unix_seconds(text)
    :time_iso8601 => time.parse(text)
    :time_local => parse_local_time(text)
  }
}

// The pattern alone would accept an offset that's cut short, and so give the wrong time.
fn parse_local_time(text: [u8]) -> Moment? {
  if text.size != "07/Jan/2027:21:00:05 +0100".size { return none }
  (try zone.parse("%d/%b/%Y:%T %z", try text.utf8())).moment()
}

// Returns none if the request is malformed.
fn Target.entry(self, values: [[u8]], span: Span) -> Entry? {
  from values

  match self {
    :request(at) => {
      [method, uri, _] = values[at].words().list() else return none
      Entry { method, path: try path_of(uri), span }
    }
    :uri(at, method_at) => {
      Entry { method: method_at.map(i => values[i]), path: try path_of(values[at]), span }
    }
  }
}

fn path_of(uri: [u8]) -> Str? {
  (path, _) = uri.cut('?')
  if path.is_empty() { none } else { printable(path) }
}
