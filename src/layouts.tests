import random

// Shows the values with bars between them.
fn shown_values(format: Str, line: Str) -> Text? {
  values = try Layout(format).split(line)
  values.map(value => value.utf8_lossy()).join("|")
}

test "a name may be in braces, and ends at anything but a letter, a digit or an underscore" {
  layout = Layout(`{"a":$Ab_1-é${took}s}`)
  expect layout.opening == `{"a":`
  expect layout.fields
    == [Field { name: "Ab_1", following: "-é" }, Field { name: "took", following: "s}" }]
}

test "refuses a $ without a name" {
  format = each("$", "$a $", "$ $a", "$$a", "$é", `${}`, `${a`, `${a-b}`, `${a $b}`)
  expect Layout(format) fails :nameless_field
}

test "refuses fields that touch" {
  format = each("$a$b", `${a}$b`, `$c $a${b} $d`)
  expect Layout(format) fails :touching_fields("a", "b")
}

test "a field stops at the first occurrence of all the text that follows it" {
  expect shown_values(`"$a" $b`, `"x"y z" 1" 2`) == `x"y z|1" 2`
  expect shown_values("$a $b $c", " x ") == "|x|"
  expect shown_values("$a--$b", "1-2---3") == "1-2|-3"
}

test "the whole line has to match, and a field never reaches further to make it" {
  expect shown_values("[$a] $b;", "[1] 2;") == "1|2"
  line = each(" [1] 2;", "[1] 2; ", "[1] 2", "[1]\t2;", "1] 2;", "[1] 2;3;", "")
  expect shown_values("[$a] $b;", line) is none
}

test "any values read back, if the text between them is their own" (seed: u32) {
  var rng = random.new(seed), format = "<", line = "<", values = List<Text>()
  for i in 0..=rng.below(6) {
    value = List.filled_by(rng.below(5), _ => ["a", "é", "\"", "$", "<"][rng.below(5)]).join("")
    following = [" ", "\" ", "] [", "\t"][rng.below(4)]
    format += "$field{i}{following}"
    line += value + following
    values.push(value)
  }

  expect shown_values(format, line) == values.join("|")
  expect shown_values(format, line + "a") is none
}
