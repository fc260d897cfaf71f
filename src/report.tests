import ./search { Search }

test "a reason that quotes an archive can't add a line or control the terminal" {
  found = Collection {
    search: Search.new(1, 1),
    endings: [:gave_up("bad\r\nFound 1 of 1\u{1b}[2J\u{9b}")],
  }

  expect summary(found, [Archive.new("north", "https://north.example", 5s)]).lines() == [
    "Unfinished: north: bad\u{fffd}\u{fffd}Found 1 of 1\u{fffd}[2J\u{fffd}",
    "Found 0 of 1 comparable. The list may be missing sales.",
  ]
}
