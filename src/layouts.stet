// Splits a line into the fields of an nginx log_format, such as `[$time_local] "$request"`.

// `following` is the text between this field and the next, or the line's end.
pub data Field { name: Text, following: Text }

pub type Layout { pub readonly opening: Text, pub readonly fields: List<Field> }

pub type LayoutError = nameless_field | touching_fields(first: Text, second: Text)

LayoutError is Shown {
  fn text(self) -> LogLine {
    match self {
      :nameless_field => "has a $ without a name"
      :touching_fields(first, second) => "has two fields that touch: ${first} and ${second}"
    }
  }
}

const name_letters = ascii_set_where(c => c is 'a'..='z' | 'A'..='Z' | '0'..='9' | '_')

pub fn Layout.new(format: Str) -> Layout {
  pieces = format.split('$').list()
  fields = pieces[1..].map(piece => parse_field(piece) else fail LayoutError.nameless_field)
  for i in 1..fields.size {
    if fields[i - 1].following.is_empty() {
      fail LayoutError.touching_fields(fields[i - 1].name, fields[i].name)
    }
  }

  Layout { opening: pieces[0], fields }
}

// Reads what comes between one `$` and the next.
fn parse_field(piece: Str) -> Field? {
  braced = piece.strip_prefix("\{")
  text = braced else piece
  name_end = text.skip(0, name_letters)
  if name_end == 0 { return none }

  rest = text[name_end..]
  following = if braced is none { rest } else { try rest.strip_prefix("}") }
  Field { name: text[..name_end], following }
}

pub fn Layout.position_of(self, name: Str) -> Size? {
  @fields.find_where(field => field.name == name)
}

// Returns each field's value, or none if the line doesn't match.
pub fn Layout.split(self, line: [u8]) -> List<[u8]>? {
  from line

  // The values and the format's own text make up the whole line.
  claim if result is some(values) { values.size == @fields.size and line == @filled_in(values) }

  var rest = try line.strip_prefix(@opening), values = List<[u8]>()
  values.reserve(@fields.size)
  for done, field in @fields {
    invariant values.size == done and line == @filled_in(values) + rest

    size = if field.following.is_empty() { rest.size } else { try rest.find_bytes(field.following) }
    values.push(rest[..size])
    rest = rest[size + field.following.size..]
  }

  if rest.is_empty() { values } else { none }
}

spec fn Layout.filled_in(self, values: [[u8]]) -> [u8] {
  last = values.last() else return @opening.bytes
  field = @fields.get(values.size - 1) else return []
  @filled_in(values[..values.size - 1]) + last + field.following.bytes
}
