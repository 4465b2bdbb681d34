test "the ways to write a step" {
  expect parse(each("a1b3", "a1 b3", "A1-B3", "a1xb3", "  a1 - b3\t")) == :step(0, 11)
}

test "a swap names heads by square or by face" {
  expect parse("swap a1 e5") == :swap(:square(0), :square(24))
  expect parse("Swap WOLF c1") == :swap(:face(:wolf), :square(2))
}

test "single words" {
  expect parse("wait") == :wait and parse("pass") == :wait and parse(" QUIT ") == :quit
  expect parse("help") == :show(:help) and parse("Record") == :show(:record)
  expect parse("HINT") == :show(:hint) and parse("Notes") == :show(:notes)
  expect parse("reset") == :reset and parse("ready") == :ready
  expect parse(each("undo", "UNDO", " Undo ")) == :undo
}

test "anything else isn't a command" {
  line = each("", "a1", "a1 f3", "a1+b3", "a1 b3 c5", "swap a1", "swap a1 cat", "wait a1", "a1éb3")
  expect parse(line) is none
}

test "undo takes nothing after it" { expect parse(each("undo 1", "undo undo", "undo a1")) is none }

test "no line makes it panic" (line: Text) { _ = parse(line) }
