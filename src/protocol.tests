expect Order { valve: :branch("laundry"), run: 77, number: 3 }.message() == "close laundry 77-3\n"

test "a message is read with or without a line ending" {
  ending = each("", "\n", "\r\n")
  expect parse("leak washer{ending}") == :leak("washer")
  expect parse("closed main 7-1{ending}") == :closed(Order { valve: :main, run: 7, number: 1 })
}

test "anything else is no message" {
  text = each(
    "",
    "leak",
    "leak a b",
    "dry washer",
    "leak \u{1b}[2J",
    "closed main",
    "closed main 7",
    "closed main 7-",
    "closed main -1",
    "closed main 7-1-1",
    "closed main 7-1 not",
    "closed main 7-18446744073709551616",
  )
  expect parse(text) is none
}

expect parse([0xff, 0xfe]) is none
expect parse("leak {"a".repeat(64)}") is not none
expect parse("leak {"a".repeat(65)}") is none

test "a valve confirms an order by repeating its words" (run: u64, number: u64) {
  order = Order { valve: :branch("laundry"), run, number }
  expect parse(order.message().replace("close ", "closed ")) == :closed(order)

  // An order that's merely echoed confirms nothing.
  expect parse(order.message()) is none
}

test "no datagram causes a panic" (start: Bool, bytes: List<u8>) {
  _ = parse(concat([if start { "closed main " } else { "" }, bytes]))
}
