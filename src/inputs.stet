// Reads the files that a fit needs.
import io
import json
import ./access_log { AccessFormat }
import ./kind_rules { Rules }
import ./request_log { RequestLog }
import ./samples { Sample }
import ./windows { JoinSize, Timeline }

pub type InputError =
  | bad_sample(line_number: Int)
  | too_few_samples
  | no_requests
  | nothing_in_format

InputError is Shown {
  fn text(self) -> LogLine {
    match self {
      :bad_sample(line_number) => "line {line_number} of the recording isn't a sample"
      :too_few_samples => "the recording has fewer than two samples"
      :no_requests => "no line of the log is KIND START END, with times in Unix seconds or RFC 3339"
      :nothing_in_format => "no line of the log matches --format, with a good time and length"
    }
  }
}

pub fn read_timeline(path: Path, join: JoinSize) -> Timeline {
  var samples = List<Sample>(), has_bad_line = false
  io.reader(path).each_line(line => {
    // Only the last line may be bad, as it is if the recorder is still writing it.
    if has_bad_line { fail InputError.bad_sample(samples.size + 1) }
    samples.push(json.decode<Sample>(line)) catch _ { has_bad_line = true }
  })

  if samples.size < 2 { fail InputError.too_few_samples }
  if has_bad_line {
    Log.line("reqcost: the recording's last line is incomplete, and is left out")
  }

  Timeline.joined(samples, join)
}

pub fn read_rules(path: Path) -> Rules {
  var rules = Rules()
  io.reader(path).each_line(line => rules.add_line(line))
  rules
}

// Reads standard input if there's no path.
pub fn read_log(path: Path?, format: AccessFormat?, take rules: Rules?) -> RequestLog {
  var log = RequestLog(format, rules)
  io.reader_or_stdin(path).each_line(line => log.add_line(line))
  if log.requests.is_empty() {
    fail if format is none { InputError.no_requests } else { InputError.nothing_in_format }
  }

  log
}
