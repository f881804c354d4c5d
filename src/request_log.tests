import ./fixtures { log_of, rules_of, span }

test "reads both forms of time, and skips comments and blank lines" {
  log = log_of("""
    # kind start end
    search 1.5 2.000001999

    basket\t1970-01-01T01:00:03.25+01:00  4
    search 5 5
    """)
  expect log.kind_names() == ["search", "basket"]
  expect log.damaged_lines.is_empty()
  expect log.requests == [
    Request { kind: 0, span: span(1500ms, 2s + 1us) },
    Request { kind: 1, span: span(3250ms, 4s) },
    Request { kind: 0, span: span(5s, 5s) },
  ]
}

test "remembers where a line was damaged" {
  damaged = each(
    "search 1",
    "search 2 1",
    "search 1 2basket 3 4",
    "search -1 2",
    "search 1.x 2",
    "search 1799000000000 1799000000001",
    "\u{0}\u{0}search 1 2",
  )
  log = log_of("# top\nbasket 1 2\n{damaged}\nbasket 3 4")
  expect log.damaged_lines == [DamagedLine { line_number: 3, position: 1 }]
  expect log.kind_names() == ["basket"]
}

test "any line is a request or is damaged" (position: u8, byte: u8) {
  var line = copy "search 1799000000.25 2027-01-07T20:00:00.5Z".bytes
  line[1 + Int(position) % (line.size - 1)] = byte
  var log = RequestLog()
  log.add_line(line)
  expect log.requests.size + log.damaged_lines.size == 1
}

test "rules name the kinds, and a request that's left out keeps its place" {
  rules = rules_of("never GET *\n- health\nfind search\nfind search?*\nother help")
  log = log_of("search 1 2\nhealth 1 2\n???\nsearch?a 1 2\nsearches 1 2\nhelp 1 2\n- 1 2", rules)
  expect log.kind_names() == ["find", "other"]
  expect log.requests.map(request => request.kind) == [0, none, 0, 1, 1, 1]
  expect log.damaged_lines == [DamagedLine { line_number: 3, position: 2 }]
}

test "without rules, a dash is a kind like any other" {
  expect log_of("- 1 2").kind_names() == ["-"]
}
