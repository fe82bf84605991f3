import ./samples { parse }

test "reads back what's written" (position: Position, depth: Depth) {
  for separator in [",", " , ", " ", "\t  "] {
    text = "{position.x}{separator}{position.y}{separator}{depth}"
    expect parse(text) == [Sounding { line: 1, position, depth }]
  }
}

test "a header, comments and blank lines are skipped, but counted" {
  expect parse("# Outer bar\nX,Y,Depth\n1,2,3\n\n4 5 -6").map(found => found.line) == [3, 5]
}

test "any other line is refused" {
  line = each(
    "1,2",
    "1,2,3,4",
    "1,,3",
    "1,2,3.5",
    "1 2 3,5",
    "x,y,depth",
    "1000000000000000000,0,0",
    "0,-1000000000000000000,0",
    "0,0,99999999999999999999",
  )
  expect parse("0,0,0\n{line}") fails BadLine { line: 2 }
}

test "a comment can't swallow lines that end with just CR" {
  expect parse("0,0,9\n# Outer bar\r1,2,3\r4,5,6\r") fails BadLine { line: 2 }
  expect parse("# Outer bar\r\r\n1,2,3").size == 1
}

test "columns in another order are refused" {
  expect parse("depth,x,y\n1,2,3") fails BadLine { line: 1 }
}

test "any bytes are read or refused" (line: List<u8>) {
  var survey = Survey()
  survey.add_line(line) catch e { expect e.line == 1 and survey.soundings.is_empty() }
}
