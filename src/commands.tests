fn search(line: Str) -> (Heading?, Heading)? {
  (stride, look) = try parse_search(line.words().map(word => "{word}"), :north)
  (stride.heading, look)
}

expect search("sw left") == (:southwest, :northwest)
expect search("east ne") == (:east, :northeast)
expect search("s") == (:south, :north)
expect search("s ahead") == (:south, :north)
expect search("right") == (none, :northeast)
expect search("stay") == (none, :north)

test "anything else isn't a move" {
  expect search(each("", "up", "n up", "left n", "n n n")) is none
}
