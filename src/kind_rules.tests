import ./fixtures { rules_of, span }

fn request(method: Str?, path: Str) -> Entry {
  Entry { method: method.map(name => name.bytes), path, span: span(0s, 1s) }
}

test "the first rule that matches gives the kind" {
  rules = rules_of("""
    # The first rule that matches wins.
    basket   POST /basket*
    \t
    invoice\t/item/*.pdf
    product  /item/*
    -        /health
    basket   /cart #1
    basket   /cart
    """)
  expect rules.judge(request("POST", "/basket")) == :matched("basket")
  expect rules.judge(request("GET", "/cart")) == :matched("basket")
  expect rules.judge(request("GET", "/item/7/invoice.pdf")) == :matched("invoice")
  expect rules.judge(request(none, "/item/7.pdf/")) == :matched("product")
  expect rules.judge(request("GET", "/health")) == :left_out
  expect rules.judge(request("GET", each("/health/", "/Health", "/a/health"))) == :unmatched
}

test "a rule with a method needs exactly that method" {
  method: Str? = each(none, "", "post", "POS", "POSTS", "GET")
  expect rules_of("basket POST *\nany * *").judge(request(method, "/")) == :unmatched
}

test "names the line of a bad rule, counting blank lines and comments" {
  expect rules_of("# kinds\n\nbasket") fails :wrong_word_count(3)
  expect rules_of("a /a\nb GET /b # why") fails :wrong_word_count(2)
  expect rules_of("a /a\n\u{1b}[2J /b") fails :unprintable_kind(2)
}

test "a kind has to be UTF-8, and a pattern that isn't matches nothing" {
  var rules = Rules()
  rules.add_line(concat(["half *", [0xa9]]))
  expect rules.judge(request(none, "/é")) == :unmatched
  expect rules.add_line(concat([[0xff], " /"])) fails :unprintable_kind(2)
}

fn slowly_matches(pattern: [Char], path: [Char]) -> Bool {
  first = pattern.first() else return path.is_empty()
  if first != '*' {
    return path.first() == first and slowly_matches(pattern[1..], path[1..])
  }

  slowly_matches(pattern[1..], path) or (path.size > 0 and slowly_matches(pattern, path[1..]))
}

fn all_texts(letters: Str, longest: Int) -> List<Text> {
  if longest == 0 { return [""] }
  shorter = all_texts(letters, longest - 1)
  var texts: List<Text> = [""]
  for letter in letters.chars { texts.extend(shorter.map(rest => "{letter}{rest}")) }
  texts
}

test "short patterns all match as in a plain model, where only a star is special" {
  (letters, longest) = each(("*a/", 5), (`*?\[é`, 3))
  texts = all_texts(letters, longest)
  for text in texts {
    pattern = Pattern(text)
    for path in texts {
      expect pattern.matches(path) == slowly_matches(text.char_list(), path.char_list())
    }
  }
}

test "many stars don't make a long path slow to match" {
  expect not Pattern("*a".repeat(50) + "*b*").matches("a".repeat(100_000))
}
