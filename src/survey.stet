// Reads a survey, which has a line of x, y and depth for each sounding.
import ./sounding { Coordinate, Depth, Position, Sounding }

pub data BadLine { line: Size }

pub BadLine is Shown {
  fn text(self) -> LogLine {
    "line {@line}: expected x, y and depth, as whole numbers of at most 18 digits"
  }
}

pub type Survey { pub readonly soundings: List<Sounding> = [], line_count: Size = 0 }

pub fn Survey.new() -> Survey { Survey {} }

// A line that can't be read is never skipped, since it might have held the shallowest sounding.
pub fn Survey.add_line(edit self, bytes: [u8]) {
  @line_count += 1
  text = bytes.trim()
  if text.is_empty() or text.starts_with("#") { return }

  fields = split_fields(text)
  if @soundings.is_empty() and is_header(fields) { return }
  @soundings.push(parse_sounding(fields, @line_count) else fail BadLine { line: @line_count })
}

fn split_fields(text: [u8]) -> List<[u8]> {
  if text.has(',') { text.split(',').map(field => field.trim()) } else { text.words().list() }
}

fn is_header(fields: [[u8]]) -> Bool {
  [x, y, depth] = fields else return false
  x.equals_no_case_ascii("x")
    and y.equals_no_case_ascii("y")
    and depth.equals_no_case_ascii("depth")
}

fn parse_sounding(fields: [[u8]], line: Size) -> Sounding? {
  [x_text, y_text, depth_text] = fields else return none
  x = try Coordinate.of(try x_text.to_int())
  y = try Coordinate.of(try y_text.to_int())
  depth = try Depth.of(try depth_text.to_int())
  Sounding { line, position: Position { x, y }, depth }
}
