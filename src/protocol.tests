expect Order { valve: :branch("laundry"), run: 77, number: 3 }.message() == "close laundry 77-3\n"

test "a message is read with or without a line ending" {
  ending = each("", "\n", "\r\n")
  expect parse("leak washer{ending}") == :leak(:named("washer"))
  expect parse("closed main 7-1{ending}") == :closed(Order { valve: :main, run: 7, number: 1 })
  expect parse("ready main 7-1{ending}") == :ready(Check { valve: :main, run: 7, number: 1 })
  expect parse("alive tub{ending}") == :alive("tub", :good)
  expect parse(" alive\ttub  low{ending}") == :alive("tub", :low)
  expect parse("alive low{ending}") == :alive("low", :good)
}

test "anything else is no message" {
  text = each(
    "",
    "dry washer",
    "dry leak",
    "LEAK washer",
    "leaks",
    "leak\u{0}",
    "leak\u{b}washer",
    "closed main",
    "closed main 7",
    "closed main 7-",
    "closed main -1",
    "closed main 7-1-1",
    "closed main 7-1 not",
    "closed main 7-18446744073709551616",
    "ready main",
    "ready main 7",
    "ready main 7-1 not",
    "alive",
    "ALIVE tub",
    "alive tub flat",
    "alive tub LOW",
    "alive tub low low",
    "alive {"a".repeat(65)}",
  )
  expect parse(text) is none
}

expect parse([0xff, 0xfe]) is none
expect parse("leak {"a".repeat(64)}") is some(:leak(:named(_)))
expect parse("leak {"a".repeat(65)}") is some(:leak(:garbled(_, _)))

test "a garbled report is trimmed, then cut to 64 bytes, and shown in printable ASCII" {
  (datagram, shown) = each<(Text, Text)>(
    ("leak", "?"),
    (" leak \r\n", "?"),
    ("leak a b", "a b"),
    ("leak \u{1b}[2J", "?[2J"),
    ("leak \u{1f} ~\u{7f}", "? ~?"),
    ("leak{" ".repeat(100)}a\tb\n", "a?b"),
    ("leak {"a".repeat(63)} b", "{"a".repeat(63)} "),
    ("leak {"a".repeat(63)}ü", "{"a".repeat(63)}?"),
  )
  expect parse(datagram) == :leak(:garbled(datagram.bytes, shown))
}

test "a name is made of just the bytes that README.md lists, and is read as it was written" {
  allowed = "abcdefghijklmnopqrstuvwxyzABCDEFGHIJKLMNOPQRSTUVWXYZ0123456789.-_"
  for code in 0..256 {
    byte = u8(code)
    name = concat(["a", [byte], "z"])
    leak = parse(concat(["leak ", name]))
    reply = parse(concat(["closed ", name, " 7-1"]))
    others = [
      concat(["ready ", name, " 7-1"]),
      concat(["alive ", name]),
      concat(["alive ", name, " low"]),
    ]
    for other in others { expect (parse(other) is not none) == allowed.bytes.has(byte) }
    if allowed.bytes.has(byte) {
      expect leak is some(:leak(:named(sensor))) and sensor.bytes == name
      expect reply is some(:closed(Order { valve: :branch(valve), .. })) and valve.bytes == name
    } else {
      expect leak is some(:leak(:garbled(_, _))) and reply is none
    }
  }
}

test "a valve confirms an order by repeating its words" (run: u64, number: u64) {
  order = Order { valve: :branch("laundry"), run, number }
  expect parse(order.message().replace("close ", "closed ")) == :closed(order)

  // An order that's merely echoed confirms nothing.
  expect parse(order.message()) is none
}

test "a valve answers a check by repeating its words" (run: u64, number: u64) {
  check = Check { valve: :branch("laundry"), run, number }
  expect parse(check.message().replace("check ", "ready ")) == :ready(check)
  expect parse(check.message()) is none
}

test "no datagram causes a panic" (start: Bool, bytes: List<u8>) {
  _ = parse(concat([if start { "closed main " } else { "" }, bytes]))
}
