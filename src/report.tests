import ./search { Search }

test "every unfinished archive is named, however many there are" {
  archives = List.filled_by(200, at => Archive.new("a{at}", "https://a.example", 5s))
  found = Collection { search: Search.new(1, 200), endings: List.filled(200, :canceled) }
  lines = summary(found, archives).lines()
  for at in 0..200 { expect lines[at] == "Unfinished: a{at}: interrupted" }
}

test "a reason that quotes an archive can't add a line or control the terminal" {
  found = Collection {
    search: Search.new(1, 1),
    endings: [:gave_up("bad\r\nFound 1 of 1\u{1b}[2J\u{9b}")],
  }

  expect summary(found, [Archive.new("north", "https://north.example", 5s)]).lines() == [
    "Unfinished: north: bad\u{fffd}\u{fffd}Found 1 of 1\u{fffd}[2J\u{fffd}",
    "Found 0 of 1 comparable. The list may be missing sales.",
  ]
}
