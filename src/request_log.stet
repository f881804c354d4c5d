// Collects the requests in a log, and the lines that are damaged.
import ./access_log { AccessFormat }
import ./entries { Entry, is_blank_or_comment }
import ./spans { Span }

// `kind` is a position in the log's `kind_names`.
pub data Request { kind: Size, span: Span }

// A line that couldn't be read. `position` is the number of requests above it.
pub data DamagedLine { line_number: Int, position: Size }

pub type RequestLog {
  format: AccessFormat?,  // Without one, the lines are plain.
  pub readonly requests: List<Request> = [],
  pub readonly damaged_lines: List<DamagedLine> = [],
  kinds: Map<Text, Size> = Map(),
  line_count: Int = 0,
}
  // Every request is of a kind that has a name, so going through the kinds reaches them all.
  claim every request in @requests { request.kind < @kinds.size }
  claim every position, entry in @kinds.entry_list() { entry.value == position }

pub fn RequestLog.new(take format: AccessFormat? = none) -> RequestLog { RequestLog { format } }

pub fn RequestLog.kind_names(self) -> List<Text> {
  claim every name in result { result.count_of(name) == 1 }
  claim every request in @requests { request.kind < result.size }

  @kinds.keys()
}

pub fn RequestLog.add_line(edit self, line: [u8]) {
  // A line is skipped, or is one request of the kind that it names, or is noted as damaged.
  claim if line.trim().is_empty() or line.trim().starts_with("#") {
    @requests == old @requests and @damaged_lines == old @damaged_lines
  } else if parse_line(line, @format) is some(entry) {
    @requests.last() is some(added)
      and @requests == old @requests + [added]
      and added.span == entry.span
      and @kind_names()[added.kind] == entry.path
      and @damaged_lines == old @damaged_lines
  } else {
    @damaged_lines.last() is some(added)
      and @damaged_lines == old @damaged_lines + [added]
      and added.position == @requests.size
      and @requests == old @requests
  }

  // Earlier requests keep their kinds.
  claim (old self).kind_names().is_prefix_of(@kind_names())

  @line_count += 1
  if is_blank_or_comment(line) { return }

  entry = parse_line(line, @format) else {
    @damaged_lines.push(DamagedLine { line_number: @line_count, position: @requests.size })
    return
  }

  next_kind = @kinds.size
  @requests.push(Request { kind: @kinds.get_or_insert(entry.path, next_kind), span: entry.span })
}

fn parse_line(line: [u8], format: AccessFormat?) -> Entry? {
  from line

  if format is some(access) { access.parse(line) } else { entries.parse_plain(line) }
}
