// The homeowner's file: where the valves are, and which sensors belong to which branch.

import addr
import json { Json }
import net
import settings
import system { Setting }
import ./protocol { Name, Valve }
import ./supervisor { Zone }

pub data HouseFile is Json { listen: Setting, main: Setting, branches: List<Branch> }
pub data Branch { valve: Name, address: Setting, sensors: List<Name> }

pub type House {
  pub readonly listen_host: Host,
  pub readonly listen_port: net.Port,
  pub readonly addresses: Map<Valve, settings.Peer> = Map(),
  zones: Map<Text, Zone> = Map(),
}

// Refuses at the start the mistakes that would otherwise show only during a leak.
pub fn House.new(file: HouseFile) -> House {
  (listen_host, listen_port) =
    settings.parse_address(file.listen) else fail bad_address(file.listen)
  if not is_ipv4(listen_host) or listen_port == 0 { fail bad_address(file.listen) }

  var house = House { listen_host, listen_port }
  house.add_valve(:main, file.main)
  for branch in file.branches {
    house.add_valve(Valve.named(branch.valve), branch.address)
    for sensor in branch.sensors {
      if house.zones.has(sensor) { fail invalid("the sensor {sensor} is listed twice") }
      house.zones[sensor] = :branch(branch.valve)
    }
  }

  house
}

pub fn House.zone_of(self, sensor: Str) -> Zone { @zones.get(sensor) else :unlisted }

pub fn House.address_of(self, valve: Valve) -> settings.Peer {
  @addresses.get(valve) else panic("orders go only to the main and to the branches in the file")
}

fn House.add_valve(edit self, valve: Valve, address: Setting) {
  if @addresses.has(valve) { fail invalid("two valves are named {valve}") }

  peer = settings.parse_peer(address) else fail bad_address(address)
  if not is_ipv4(peer.host) { fail bad_address(address) }

  // Orders are sent from the socket that listens.
  if net.is_loopback(@listen_host) and not net.is_loopback(peer.host) {
    fail invalid("the valve {valve} can't be reached while listening on a loopback address")
  }

  @addresses[valve] = peer
}

// Host names aren't allowed, since looking one up could stall or fail just when it's needed.
fn is_ipv4(host: Str) -> Bool { addr.parse(host) is some(:v4(_)) }

fn bad_address(address: Str) -> settings.Invalid {
  invalid("{address} isn't an IPv4 address and a port, such as 192.168.1.20:7401")
}

fn invalid(reason: LogLine) -> settings.Invalid { settings.invalid("the house's file", reason) }
