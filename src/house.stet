// The homeowner's file: where the valves are, and which sensors belong to which branch.

import addr
import json { Json }
import net
import settings
import system { Setting }
import ./protocol { Name, Sensor, Valve }
import ./supervisor { Zone }

pub data HouseFile is Json { listen: Setting, main: Setting, branches: List<Branch> }
pub data Branch { valve: Name, address: Setting, sensors: List<Name> }

pub type House {
  pub readonly listen_host: Host,
  pub readonly listen_port: net.Port,
  pub readonly addresses: Map<Valve, settings.Peer> = Map(),
  zones: Map<Text, Zone> = Map(),
}
  // It holds none of the addresses that README.md says are refused.
  claim is_unicast(@listen_host)
  claim every _, peer in @addresses {
    is_unicast(peer.host)
      and addr.parse(peer.host) != :v4(0)
      and (addr.parse(peer.host) != addr.parse(@listen_host) or peer.port != @listen_port)
  }

// It's an IPv4 address, and is neither 255.255.255.255 nor one that begins with 224 to 239.
spec fn is_unicast(host: Str) -> Bool {
  addr.parse(host) is some(:v4(number))
    and number != u32.max_value()
    and not 224 <= number >> 24 <= 239
}

spec fn Branch.lists(self, sensor: Str) -> Bool {
  any own in @sensors { own == sensor }
}

// The valve is reached at the address that's written for it.
spec fn House.reaches(self, valve: Valve, address: Setting) -> Bool {
  @addresses.get(valve) is some(peer) and settings.parse_peer(address) == peer
}

// Each of the branch's sensors leads to its valve, and that valve to its address.
spec fn House.is_wired_for(self, branch: Branch) -> Bool {
  @reaches(:branch(branch.valve), branch.address)
    and every sensor in branch.sensors { @zones.get(sensor) == :branch(branch.valve) }
}

// Refuses at the start the mistakes that would otherwise show only during a leak.
pub fn House.new(file: HouseFile) -> House {
  claim if succeeds { result.reaches(:main, file.main) }
  claim if succeeds {
    every branch in file.branches { result.is_wired_for(branch) }
  }

  // A sensor that the file doesn't list belongs to no branch.
  claim if succeeds {
    every sensor, _ in result.zones {
      any branch in file.branches { branch.lists(sensor) }
    }
  }

  (listen_host, listen_port) =
    settings.parse_address(file.listen) else fail bad_address(file.listen)
  if listen_port == 0 { fail bad_address(file.listen) }
  check_host(listen_host, file.listen)

  var house = House { listen_host, listen_port }
  house.add_valve(:main, file.main)
  for done, branch in file.branches {
    invariant house.reaches(:main, file.main)
    invariant every at in 0..done { house.is_wired_for(file.branches[at]) }

    house.add_valve(Valve.named(branch.valve), branch.address)
    house.add_sensors(branch)
  }

  house
}

pub fn House.zone_of(self, sensor: Sensor) -> Zone {
  claim if sensor is :named(name) and @zones.get(name) is some(zone) {
    result == zone
  } else {
    result is :unlisted
  }

  match sensor {
    :named(name) => @zones.get(name) else :unlisted
    :garbled(_, _) => :unlisted
  }
}

pub fn House.sensors(self) -> List<Text> {
  claim every name: Text { result.has(name) == @zones.has(name) }

  @zones.keys()
}

pub fn House.address_of(self, valve: Valve) -> settings.Peer {
  @addresses.get(valve) else panic("messages go only to the main and to the branches in the file")
}

fn House.add_valve(edit self, valve: Valve, address: Setting) {
  if @addresses.has(valve) { fail invalid("two valves are named {valve}") }

  peer = settings.parse_peer(address) else fail bad_address(address)
  @check_reachable(valve, peer, address)
  @addresses[valve] = peer
}

fn House.check_reachable(self, valve: Valve, peer: settings.Peer, address: Str) {
  check_host(peer.host, address)
  if addr.parse(peer.host) is some(:v4(0)) {
    fail invalid("{address} is no device's address, so the valve {valve} can't be there")
  }

  if addr.parse(peer.host) == addr.parse(@listen_host) and peer.port == @listen_port {
    fail invalid("{address} is the listen address, so the valve {valve} can't be there")
  }

  // Orders are sent from the socket that listens. This comes last, since listening elsewhere
  // wouldn't mend the mistakes above.
  if net.is_loopback(@listen_host) and not net.is_loopback(peer.host) {
    fail invalid("the valve {valve} can't be reached while listening on a loopback address")
  }
}

fn House.add_sensors(edit self, branch: Branch) {
  claim identical(@addresses, old @addresses)
  claim if succeeds {
    every sensor in branch.sensors { @zones.get(sensor) == :branch(branch.valve) }
  }

  claim every sensor, zone in old @zones { @zones.get(sensor) == zone }
  claim every sensor, _ in @zones { (old @zones).has(sensor) or branch.lists(sensor) }

  for sensor in branch.sensors {
    if @zones.has(sensor) { fail invalid("the sensor {sensor} is listed twice") }
    @zones[sensor] = :branch(branch.valve)
  }
}

// Host names aren't allowed, since looking one up could stall or fail just when it's needed.
fn check_host(host: Str, address: Str) {
  some(:v4(number)) = addr.parse(host) else fail bad_address(address)
  match number {
    0xffff_ffff => fail invalid("{address} is the broadcast address, and not one device's")
    0xe000_0000..=0xefff_ffff =>
      fail invalid("{address} is a multicast address, and not one device's")
    else => {}
  }
}

fn bad_address(address: Str) -> settings.Invalid {
  invalid("{address} isn't an IPv4 address and a port, such as 192.168.1.20:7401")
}

fn invalid(reason: LogLine) -> settings.Invalid { settings.invalid("the house's file", reason) }
