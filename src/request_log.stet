// Collects the requests in a log, and the lines that are damaged.
import ./access_log { AccessFormat }
import ./coverage { Coverage }
import ./entries { Entry, is_blank_or_comment }
import ./kind_rules { Rules, Verdict }
import ./spans { Span }

// `kind` is a position in the log's `kind_names`, or none if a rule leaves the request out of the
// fit. Such a request still shows that the log was being kept.
pub data Request { kind: Size?, span: Span }

pub fn Request.ends_during(self, recording: Span) -> Bool {
  recording.start <= @span.end <= recording.end
}

// A line that couldn't be read. `position` is the number of requests above it.
pub data DamagedLine { line_number: Int, position: Size }

pub type RequestLog {
  format: AccessFormat?,       // Without one, the lines are plain.
  pub readonly rules: Rules?,  // Without them, a request's kind is its path.
  pub readonly requests: List<Request> = [],
  pub readonly damaged_lines: List<DamagedLine> = [],
  pub readonly coverage: Coverage = Coverage(),
  kinds: Map<Text, Size> = Map(),
  line_count: Int = 0,
}
  // Every kind has a name, so going through the names reaches every request that isn't left out.
  claim every request in @requests {
    if request.kind is some(kind) { kind < @kinds.size }
  }
  claim every position, entry in @kinds.entry_list() { entry.value == position }

  // The summary counts each request once, and calls it left out just if the fit can't see it.
  claim @coverage.matched + @coverage.left_out + @coverage.unmatched_total() == @requests.size
  claim @coverage.left_out == @requests.count(request => request.kind is none)

pub fn RequestLog.new(take format: AccessFormat? = none, take rules: Rules? = none) -> RequestLog {
  RequestLog { format, rules }
}

pub fn RequestLog.kind_names(self) -> List<Text> {
  claim every name in result { result.count_of(name) == 1 }
  claim every request in @requests {
    if request.kind is some(kind) { kind < result.size }
  }

  @kinds.keys()
}

pub fn RequestLog.add_line(edit self, line: [u8]) {
  // A line is skipped, or is one request, or is noted as damaged. The rules decide only its kind.
  claim if line.trim().is_empty() or line.trim().starts_with("#") {
    @requests == old @requests and @damaged_lines == old @damaged_lines
  } else if parse_line(line, @format) is some(entry) {
    @requests.last() is some(added)
      and @requests == old @requests + [added]
      and added.span == entry.span
      and match judge(entry, @rules).kind_name() {
        some(name) => added.kind is some(kind) and @kind_names()[kind] == name
        none => added.kind is none
      }
      and @damaged_lines == old @damaged_lines
  } else {
    @damaged_lines.last() is some(added)
      and @damaged_lines == old @damaged_lines + [added]
      and added.position == @requests.size
      and @requests == old @requests
  }

  // Earlier requests keep their kinds.
  claim (old self).kind_names().is_prefix_of(@kind_names())

  @line_count += 1
  if is_blank_or_comment(line) { return }

  entry = parse_line(line, @format) else {
    @damaged_lines.push(DamagedLine { line_number: @line_count, position: @requests.size })
    return
  }

  verdict = judge(entry, @rules)
  @coverage.add(verdict, entry.path)

  next_kind = @kinds.size
  var kind: Size? = none
  if verdict.kind_name() is some(name) { kind = @kinds.get_or_insert(name, next_kind) }
  @requests.push(Request { kind, span: entry.span })
}

fn parse_line(line: [u8], format: AccessFormat?) -> Entry? {
  from line

  if format is some(access) { access.parse(line) } else { entries.parse_plain(line) }
}

fn judge(entry: Entry, rules: Rules?) -> Verdict {
  if rules is some(given) { given.judge(entry) } else { :matched(entry.path) }
}
