// What one line of a log says about its request, and how to read a plain line of `KIND START END`.
import time
import ./spans { Span }

pub data Entry { method: [u8]? = none, path: Str, span: Span }

pub fn is_blank_or_comment(line: [u8]) -> Bool {
  content = line.trim()
  content.is_empty() or content.starts_with("#")
}

// The logged kind stands for the path. It's one word, so two lines that ran together can't pass for
// a request of a new kind.
pub fn parse_plain(line: [u8]) -> Entry? {
  [kind, start_text, end_text] = line.words().list() else return none
  path = try printable(kind)
  start = try parse_time(start_text)
  end = try parse_time(end_text)
  if end < start { return none }
  Entry { path, span: Span { start, end } }
}

pub fn printable(bytes: [u8]) -> Str? {
  text = try bytes.utf8()
  if text.chars.any(letter => letter.is_unsafe_to_print()) { none } else { text }
}

fn parse_time(text: [u8]) -> Moment? { parse_unix_seconds(text) else time.parse(text) }

pub fn parse_unix_seconds(text: [u8]) -> Moment? { Moment.epoch() + (try parse_seconds(text)) }

// A float would round the microseconds. Anything finer than those is dropped.
pub fn parse_seconds(text: [u8]) -> Duration? {
  (whole, fraction) = text.cut('.')
  seconds = try whole.to_u64()
  if seconds > time.max_millis / 1000 { return none }  // RFC 3339 also ends with the year 9999.

  var total = 1s * Int(seconds), place = 1s
  for digit in (fraction else return total) {
    place /= 10
    total += place * (try digit.to_digit(10))
  }

  total
}
