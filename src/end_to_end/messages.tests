// What the command makes of long, garbled and unreadable messages.

import net
import server/scenarios { wait, write_file }
import ../harness/devices {
  FakeValve, Recording, Valves, house_json, silent, start_supervisor, tell, with_valves,
}
import ../harness/story { events, order_times }
import ../main { in_house }

with scenarios, Valves = Recording.new()

test "the longest names fit in a leak, an order and a reply" {
  sensor = "s".repeat(64)
  valve = "v".repeat(64)
  in_house(() => {
    write_file("house.json", house_json.replace("washer", sensor).replace("laundry", valve))
    socket = net.listen_udp("127.0.0.1", FakeValve.laundry.port)
    process = start_supervisor()
    tell("leak {sensor}\r\n")
    wait(100ms)

    var order = List<u8>()
    expect Udp.receive_now(socket, edit order, 1000) is :ok(_, _)
    tell(order.replace("close ", "closed "))
    wait(100ms)
    expect process.stdout().contains("{valve}: CLOSED the {valve} valve")
  })
}

test "a garbled report closes the main, and shows what followed its first word" {
  reports: List<(List<u8>, Text)> = [
    (concat(["leak washing machine\n"]), "washing machine"),
    (concat(["leak washer", [0x00]]), "washer?"),
    (concat(["leak küche"]), "k??che"),
    (concat(["leak k", [0xfc], "che"]), "k?che"),
    (concat(["leak washer\nleak tub\n"]), "washer?leak tub"),
    (concat(["leak"]), "?"),
    (concat(["leak ", "a".repeat(65)]), "a".repeat(64)),
  ]
  in_house(() => with_valves(options: "--timeout 100ms --tries 2", process => {
    for earlier, (datagram, shown) in reports {
      tell(datagram)
      wait(1s)
      expect Valves.orders_of(:main).size == earlier + 1
      expect events(process)[3 * earlier..] == [
        "unlisted sensor: LEAK at {shown}",
        "unlisted sensor: closing the main valve (order {earlier + 1})",
        "unlisted sensor: CLOSED the main valve (order {earlier + 1})",
      ]
    }

    expect Valves.orders_of(:laundry).is_empty() and Valves.orders_of(:kitchen).is_empty()
    process.signal(:term)
    expect process.wait_for_exit(1s) == 0
  }))
}

test "a garbled report shares an unlisted sensor's closure, with its retries and its alarm" {
  in_house(() => with_valves(main: silent, options: "--timeout 100ms --tries 2", process => {
    tell("leak washing machine")
    wait(30ms)
    tell("leak attic")
    wait(20ms)
    process.signal(:term)
    wait(149ms)
    expect not process.stdout().contains("ALARM")
    expect process.wait_for_exit(2ms) == 1
    expect order_times(:main) == [0, 100]
    expect process.stdout().count("LEAK") == 1 and process.stdout().count("ALARM") == 1
  }))
}

test "other unreadable messages order nothing, and any white space may surround a name" {
  in_house(() => with_valves(options: "--timeout 100ms --tries 2", process => {
    for message in ["LEAK washer", "leaks washer", "closed main", ""] { tell(message) }
    wait(1s)
    expect events(process) == List<Text>.filled(4, "ignored a message that couldn't be read")
    expect FakeValve.all.map(valve => Valves.orders_of(valve).size) == [0, 0, 0]

    tell("leak\twasher\r\n")
    wait(1s)
    expect FakeValve.all.filter(valve => not Valves.orders_of(valve).is_empty()) == [:laundry]
    expect events(process).last() == "laundry: CLOSED the laundry valve (order 1)"
  }))
}

test "with no checks asked for, `alive` and `ready` print a line only if they're garbled" {
  in_house(() => with_valves(process => {
    for message in ["alive tub", "alive tub low", "alive attic", "ready main 7-1"] { tell(message) }
    wait(1h)
    expect events(process).is_empty()

    for message in ["alive tub flat", "ready main"] { tell(message) }
    wait(1s)
    expect events(process) == List<Text>.filled(2, "ignored a message that couldn't be read")
    process.signal(:term)
    expect process.wait_for_exit(1ms) == 0
  }))
}

// What a datagram is made of, so that a drawn one is often nearly a message.
table Piece | text: Text {
  leak      | "leak"
  report    | "leak "
  washer    | "washer"
  closed    | "closed "
  id        | " 7-1"
  space     | " "
  line_end  | "\r\n"
}

type Scrap = piece(Piece) | byte(u8)

test "any datagram orders the valve that its words call for, and prints only plain lines" (
  opening: Piece,
  scraps: List<Scrap>,
) {
  var datagram = copy opening.text.bytes
  for scrap in scraps {
    match scrap {
      :piece(piece) => datagram.extend(piece.text)
      :byte(byte) => datagram.push(byte)
    }
  }

  ordered: List<FakeValve> = match datagram.words().list()[..] {
    ["leak", "washer"] => [:laundry]
    ["leak", ..] => [:main]
    else => []
  }

  in_house(() => with_valves(process => {
    tell(datagram)
    wait(10s)
    expect FakeValve.all.filter(valve => not Valves.orders_of(valve).is_empty()) == ordered
    expect process.stdout().bytes.filter(byte => byte is not ' '..='~')
      == "\n".repeat(if ordered.is_empty() { 2 } else { 4 }).bytes
  }))
}
