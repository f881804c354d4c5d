import ./fixtures { exact_server, is_near }

test "one long window has no more say than as many short ones" {
  var seen = exact_server([])
  seen.seconds[0] = 39.0
  seen.cpu_seconds[0] = 39.0 * 0.15
  expect is_near(Loads([[]], seen).estimate([1.0]).value, 0.1)
}

test "unlogged work that varies as much as the requests' leaves half unexplained" {
  var seen = exact_server([("search", 0.1, List.filled_by(40, i => F64(i % 2)))])
  for i in 0..20 { seen.cpu_seconds[i] += 0.1 }
  expect is_near(Loads([[], [0]], seen).explained_fraction(seen), 0.5)
}
