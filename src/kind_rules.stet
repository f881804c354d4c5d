// Names the kinds of requests by rules, each of which is `KIND PATTERN` or `KIND METHOD PATTERN`.
import glob
import ./entries { Entry, is_blank_or_comment, printable }

// Most paths already differ from `prefix`, the text before the first star, which is quick to test.
type Pattern { prefix: Text, wildcard: Text }

fn Pattern.new(text: Str) -> Pattern {
  star = text.find_or_end('*')

  // glob gives a meaning to these two characters as well.
  Pattern { prefix: text[..star], wildcard: text[star..].replace(`\`, `\\`).replace("?", `\?`) }
}

fn Pattern.matches(self, path: Str) -> Bool {
  path.strip_prefix(@prefix) is some(rest) and glob.matches_wildcard(@wildcard, rest)
}

type Rule { kind: Text, method: List<u8>?, pattern: Pattern }

fn Rule.matches(self, entry: Entry) -> Bool {
  if @method is some(wanted) and entry.method != wanted[..] { return false }
  @pattern.matches(entry.path)
}

pub type Rules { in_order: List<Rule> = [], line_count: Int = 0 }

pub type RuleError = wrong_word_count(line_number: Int) | unprintable_kind(line_number: Int)

RuleError is Shown {
  fn text(self) -> LogLine {
    match self {
      :wrong_word_count(n) => "line {n} of --kinds isn't KIND PATTERN or KIND METHOD PATTERN"
      :unprintable_kind(n) => "line {n} of --kinds has a kind that can't be printed"
    }
  }
}

pub fn Rules.new() -> Rules { Rules {} }

pub fn Rules.add_line(edit self, line: [u8]) {
  @line_count += 1
  if is_blank_or_comment(line) { return }

  words = line.words().list()
  if words.size is not 2 | 3 { fail RuleError.wrong_word_count(@line_count) }
  kind = printable(words[0]) else fail RuleError.unprintable_kind(@line_count)
  method: List<u8>? = if words.size == 3 { words[1] } else { none }

  // Every path is UTF-8, so a pattern that isn't can match nothing.
  pattern = words[words.size - 1].utf8() else return
  @in_order.push(Rule { kind, method, pattern: Pattern(pattern) })
}

pub type Verdict = matched(kind: Str) | left_out | unmatched

pub fn Verdict.kind_name(self) -> Str? {
  match self {
    :matched(kind) => kind
    :left_out => none
    :unmatched => "other"
  }
}

pub fn Rules.judge(self, entry: Entry) -> Verdict {
  from self

  // The first rule that matches decides, and only its dash leaves a request out.
  claim (result is :unmatched) == not any rule in @in_order { rule.matches(entry) }
  claim every i, rule in @in_order {
    if rule.matches(entry) and every j in 0..i { not @in_order[j].matches(entry) } {
      if rule.kind == "-" {
        result is :left_out
      } else {
        result is :matched(kind) and kind == rule.kind
      }
    }
  }

  rule = @in_order.first_where(rule => rule.matches(entry)) else return :unmatched
  if rule.kind == "-" { :left_out } else { :matched(rule.kind) }
}
