// A drawn server, for the tests that compare two ways of fitting the same requests.
import random
import server/scenarios { write_file }
import ../../main { with_recording }
import ../../spans { Span }
import ../recordings { Recording, Requests, each_second, unix_seconds }

pub const drawn_format = `--format '"$request" $status $msec $request_time'`

// Beside `samples` and `log`, the machine has the same requests in `access`, and rules in `kinds`.
pub fn with_drawn_shop(seed: Int, rules_seed: Int = 0, scene: fn()) {
  shop = draw_shop(seed)
  with_recording(shop, rfc_3339_line_of, () => {
    write_file("access", shop.log_lines(access_line_of).join("\r\n") + "\r\n")
    write_file("kinds", draw_rules(rules_seed))
    scene()
  })
}

// This is a minute. It may have damaged lines, comments, a silence and times in whole seconds.
fn draw_shop(seed: Int) -> Recording {
  var rng = random.new(seed)
  var shop = Recording { edges: each_second(60, from: 10.5s), traffic: [], is_log_sorted: false }
  shop.extra_ms = List.filled_by(60, _ => rng.below(500))
  paths = ["/", "/item/1", "/item/2", "/health", "-", "(malformed)"]
  silence = rng.below(100)
  is_coarse = rng.chance(0.2)
  for second in 10..=70 {
    if silence <= second < silence + 12 { continue }

    for _ in 0..rng.below(10) {
      text = paths[rng.below(paths.size)]
      end_ms = 1000 * second + if is_coarse { 0 } else { rng.below(1000) }
      length_ms = rng.below(if text == "/health" { 3000 } else { 300 })
      shop.traffic.push(Requests { text, length: 1ms * length_ms, starts_ms: [end_ms - length_ms] })
    }

    if rng.chance(0.1) {
      shop.stray_lines.push((shop.traffic.size, ["", " \t", " # a comment", "???"][rng.below(4)]))
    }
  }

  shop
}

fn rfc_3339_line_of(path: Str, span: Span) -> Text { "{path} {span.start} {span.end}" }

fn access_line_of(path: Str, span: Span) -> Text {
  request = if path == "(malformed)" { "-" } else { "GET {path}?q={span.start.ms() % 9} HTTP/1.1" }
  "\"{request}\" 200 {unix_seconds(span.end)} {span.length().float_seconds()}"
}

// The rules have no methods, which a plain log would lack.
fn draw_rules(seed: Int) -> Text {
  var rng = random.new(seed), rules = ""
  patterns = ["*", "/", "/item/*", "*1", "/health", "-", "(*)", "/*e*"]
  for _ in 0..rng.below(6) {
    rules += "{["-", "-", "a", "b", "other"][rng.below(5)]} {patterns[rng.below(patterns.size)]}\n"
  }

  rules
}
