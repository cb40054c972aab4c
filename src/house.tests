fn laundry() -> Branch {
  Branch { valve: "laundry", address: "10.0.0.2:7402", sensors: ["washer", "sink"] }
}

fn file_with(branches: List<Branch>) -> HouseFile {
  HouseFile { listen: "0.0.0.0:7400", main: "10.0.0.1:7401", branches }
}

fn refusal(file: HouseFile) -> Text {
  _ = House(file) catch e { return "{e}" }
  "accepted"
}

test "sensors lead to their branch, and valves to their address" {
  kitchen = Branch { valve: "kitchen", address: "10.0.0.3:7403", sensors: ["fridge"] }
  house = House(file_with([laundry(), kitchen]))
  expect house.zone_of(:named("washer")) == :branch("laundry")
  expect house.zone_of(:named("sink")) == :branch("laundry")
  expect house.zone_of(:named("fridge")) == :branch("kitchen")
  expect house.zone_of(:named("attic")) == :unlisted
  expect house.address_of(:main).port == 7401
  expect house.address_of(:branch("kitchen")).port == 7403
}

test "a name means one device" {
  expect refusal(file_with([laundry(), laundry()])).contains("two valves are named laundry")
  expect refusal(file_with([Branch { ..laundry(), valve: "main" }]))
    .contains("two valves are named main")
  expect refusal(file_with([laundry(), Branch { ..laundry(), valve: "kitchen" }]))
    .contains("the sensor washer is listed twice")
}

test "an address has to be an IPv4 address and a port" {
  addresses: List<Setting> = [
    "", "10.0.0.2", "10.0.0.2:0", "10.0.0.2:65536", "valve.lan:1", "[::1]:1",
  ]
  for address in addresses {
    files = [
      file_with([Branch { ..laundry(), address }]),
      HouseFile { ..file_with([]), main: address },
      HouseFile { ..file_with([]), listen: address },
    ]
    for file in files {
      expect refusal(file).contains("isn't an IPv4 address and a port")
    }
  }
}

expect refusal(HouseFile { ..file_with([]), listen: "127.0.0.1:7400" })
  .contains("the valve main can't be reached")

test "a broadcast or multicast address is refused as that, even when listening on loopback" {
  (address, complaint) = each<(Setting, Str)>(
    ("255.255.255.255:7403", "is the broadcast address"),
    ("224.0.0.0:7403", "is a multicast address"),
    ("239.255.255.255:7403", "is a multicast address"),
  )
  listen = each<Setting>("0.0.0.0:7400", "127.0.0.1:7400")
  house = HouseFile { listen, main: "127.0.0.1:7401", branches: [] }
  files = [
    HouseFile { ..house, branches: [Branch { ..laundry(), address }] },
    HouseFile { ..house, main: address },
    HouseFile { ..house, listen: address },
  ]
  for file in files { expect refusal(file).contains("\"{address}\" {complaint}") }
}

test "a valve can't be at 0.0.0.0 or at the listen address, however its port is spelled" {
  (listen, address, complaint) = each<(Setting, Setting, Str)>(
    ("0.0.0.0:7400", "0.0.0.0:7403", "is no device's address"),
    ("127.0.0.1:7400", "0.0.0.0:7403", "is no device's address"),
    ("127.0.0.1:7400", "127.0.0.1:7400", "is the listen address"),
    ("10.0.0.9:7400", "10.0.0.9:07400", "is the listen address"),
  )
  house = HouseFile { listen, main: "127.0.0.1:7401", branches: [] }
  expect refusal(HouseFile { ..house, main: address })
    .contains("\"{address}\" {complaint}, so the valve main can't be there")
  expect refusal(HouseFile { ..house, branches: [Branch { ..laundry(), address }] })
    .contains("\"{address}\" {complaint}, so the valve laundry can't be there")
}

test "addresses next to the refused ones are accepted, and valves may share one" {
  listen = each<Setting>("0.0.0.0:7400", "10.0.0.9:7400", "223.255.255.255:7400", "240.0.0.0:7400")
  address = each<Setting>(
    "10.0.0.9:7401",
    "10.0.0.8:7400",
    "127.0.0.1:7400",
    "10.0.0.255:7401",
    "0.0.0.1:7401",
    "223.255.255.255:7401",
    "240.0.0.0:7401",
    "255.255.255.254:7401",
  )
  branches: List<Branch> = [Branch { ..laundry(), address }]
  expect refusal(HouseFile { listen, main: address, branches }) == "accepted"
}
