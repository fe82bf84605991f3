// Reads a survey, which has a line of x, y and depth for each sounding.
import ./sounding { Coordinate, Depth, Line, Position, Sounding, is_in_line_order }

pub data BadLine { line: Size }

pub BadLine is Shown {
  fn text(self) -> LogLine {
    "line {@line}: expected x, y and depth, as whole numbers of at most 18 digits"
  }
}

pub data CutOff { line: Size }

pub CutOff is Shown {
  fn text(self) -> LogLine { "line {@line}: no line ending, so the survey may be cut off" }
}

spec fn fields_of(text: [u8]) -> List<List<u8>> {
  if text.has(',') { text.parts(',').map(field => field.trim()) } else { text.word_list() }
}

spec fn are_column_names(fields: [List<u8>]) -> Bool {
  fields.size == 3
    and fields[0].equals_no_case_ascii("x")
    and fields[1].equals_no_case_ascii("y")
    and fields[2].equals_no_case_ascii("depth")
}

spec fn is_skipped(line: [u8], is_above_soundings: Bool) -> Bool {
  text = line.trim()
  text.is_empty()
    or (text[0] == '#' and not text.has('\r'))
    or (is_above_soundings and are_column_names(fields_of(text)))
}

spec fn are_three_numbers(fields: [List<u8>]) -> Bool {
  fields.size == 3 and every field in fields {
    parsed_int(field) is some(n) and -(10.power(18)) < n < 10.power(18)
  }
}

spec fn spells(fields: [List<u8>], sounding: Sounding) -> Bool {
  fields.size == 3
    and parsed_int(fields[0]) == sounding.position.x
    and parsed_int(fields[1]) == sounding.position.y
    and parsed_int(fields[2]) == sounding.depth
}

pub type Survey {
  pub readonly soundings: List<Sounding> = [],
  pub readonly line_count: Size = 0,
  lines: ProofOnly<List<List<u8>>> = proof_only([]),
}
  claim @lines.size == @line_count
  // Each sounding has the numbers of the line that it names.
  claim every sounding in @soundings {
    1 <= sounding.line <= @line_count
      and spells(fields_of(@lines[sounding.line - 1].trim()), sounding)
  }
  // Each line that isn't skipped gives a sounding, and no line gives two.
  claim every at, line in @lines {
    is_skipped(line, @soundings.is_empty() or at + 1 < @soundings[0].line)
      or any sounding in @soundings { sounding.line == at + 1 }
  }
  claim is_in_line_order(@soundings)

pub fn Survey.new() -> Survey {
  claim result.lines.is_empty()

  Survey {}
}

// A line that can't be read is never skipped, since it might have held the shallowest sounding.
pub fn Survey.add_line(edit self, bytes: [u8]) {
  claim fails
    == not (is_skipped(bytes, old @soundings.is_empty())
      or are_three_numbers(fields_of(bytes.trim())))
  claim if succeeds { @lines == old @lines + [bytes] }

  if read_line(bytes, @line_count + 1, @soundings.is_empty()) is some(sounding) {
    @soundings.push(sounding)
  }

  @line_count += 1
  @lines = proof_only(@lines + [bytes])
}

// Returns the lowest of `lines` that's skipped or is past the end.
pub fn Survey.first_without_sounding(self, lines: [Line]) -> Line? {
  claim if result is some(line) { lines.has(line) and not @has_sounding_on(line) }
  claim every line in lines {
    @has_sounding_on(line) or (result is some(first) and first <= line)
  }

  lines.filter(line => not @has_sounding_on(line)).min()
}

// Such a survey probably holds elevations, though it could be of drying heights.
pub fn Survey.is_mostly_negative(self) -> Bool {
  2 * @soundings.count(sounding => sounding.depth < 0) > @soundings.size
}

fn Survey.has_sounding_on(self, line: Line) -> Bool {
  claim result == any sounding in @soundings { sounding.line == line }

  @soundings.get(@soundings.partition_point(sounding => sounding.line < line))?.line == line
}

// Returns none for a line that's skipped.
fn read_line(bytes: [u8], line: Size, is_above_soundings: Bool) -> Sounding? {
  spec written = fields_of(bytes.trim())
  claim if is_skipped(bytes, is_above_soundings) {
    succeeds and result is none
  } else if are_three_numbers(written) {
    succeeds and result is some(sounding) and sounding.line == line and spells(written, sounding)
  } else {
    fails BadLine { line: named } and named == line
  }

  text = bytes.trim()
  if text.is_empty() { return none }

  // Where lines end with just CR, a comment would swallow all the soundings below it.
  if text.starts_with("#") and not text.has('\r') { return none }

  fields = split_fields(text)
  if is_above_soundings and is_header(fields) { return none }
  some(parse_sounding(fields, line) else fail BadLine { line })
}

fn split_fields(text: [u8]) -> List<[u8]> {
  claim result == fields_of(text)

  if text.has(',') { text.split(',').map(field => field.trim()) } else { text.words().list() }
}

fn is_header(fields: [[u8]]) -> Bool {
  [x, y, depth] = fields else return false
  x.equals_no_case_ascii("x")
    and y.equals_no_case_ascii("y")
    and depth.equals_no_case_ascii("depth")
}

fn parse_sounding(fields: [[u8]], line: Size) -> Sounding? {
  [x_text, y_text, depth_text] = fields else return none
  x = try Coordinate.of(try x_text.to_int())
  y = try Coordinate.of(try y_text.to_int())
  depth = try Depth.of(try depth_text.to_int())
  Sounding { line, position: Position { x, y }, depth }
}
