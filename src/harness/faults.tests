// A network, a machine and a reader of the output that are slow or stuck.

import net
import sim
import tasks
import ./devices { FakeValve, Valves }

// A network on which sending to the laundry valve hangs.
pub data StalledLink {}

pub StalledLink is Udp {
  forward listen,
    connect,
    connect_public,
    write,
    write_all,
    send_public,
    receive,
    receive_now,
    reply,
    reply_all,
    close

  fn send(self, socket: net.Socket, to: Host, port: net.Port, bytes: [u8]) -> Udp.send {
    if port == FakeValve.laundry.port { _ = tasks.sleep(1h) }
    Udp.send(socket, to, port, bytes)
  }
}

// A machine that takes a while to send each order or check, and does nothing else while it reads
// "noise", or just after it has found the socket empty.
pub data SlowHost {
  per_order: Duration = 0s,
  per_check: Duration = 0s,
  per_noise: Duration = 0s,
  per_empty: Duration = 0s,
}

pub SlowHost is Udp {
  forward listen,
    connect,
    connect_public,
    write,
    write_all,
    send_public,
    receive,
    reply,
    reply_all,
    close

  fn send(self, socket: net.Socket, to: Host, port: net.Port, bytes: [u8]) -> Udp.send {
    if bytes.starts_with("close ") { _ = tasks.sleep(@per_order) }
    if bytes.starts_with("check ") { _ = tasks.sleep(@per_check) }
    Udp.send(socket, to, port, bytes)
  }

  fn receive_now(self, socket: net.Socket, edit into: List<u8>, max_bytes: Int) -> Udp.receive_now {
    received = Udp.receive_now(socket, edit into, max_bytes)
    if into == "noise" { sim.block_core(@per_noise) }
    if received is :empty { sim.block_core(@per_empty) }
    received
  }
}

// Standard output, with a reader that takes nothing until this long after the start.
pub data LateReader { away_for: Duration }

pub LateReader is Stdout {
  forward write, flush

  fn write_unbuffered(self, data: [u8], more_ms: Int) -> Stdout.write_unbuffered {
    time_left = Valves.start() + @away_for - Clock.monotonic()
    if time_left > 0s and tasks.sleep(time_left) is not :woke { return :canceled }
    Stdout.write_unbuffered(data, more_ms)
  }
}
