import cli
import io
import net
import settings
import sockets
import unix
import ./health { Schedule }
import ./house { House, HouseFile }
import ./joins
import ./output
import ./repeats
import ./supervisor { Attempts, Policy }
import ./watch

// The TIME of any option. Less is probably a slip, such as 5ms typed for 5s, which would make a
// healthy device pass for a silent one, or leave --quiet-repeats with nothing to hide.
type TimeOption = Duration where it >= 100ms, "must be at least 100ms"

// Closes water valves when sensors report leaks.
data Options {
  file: cli.File,              // the house's valves and sensors, as JSON
  timeout: TimeOption = 5s,    // how long a valve has to answer each try, 100ms or more
  tries: Attempts = 3,         // how many times each valve is sent its order
  check_valves: TimeOption?,   // check each valve this long after its last check, 100ms or more
  check_sensors: TimeOption?,  // report a sensor that's silent for this long, 100ms or more
  quiet_repeats: TimeOption?,  // hide a sensor's closure this soon after its last, 100ms or more
}

Options is cli.Cli {
  file as "FILE",
  check_valves as "--check-valves TIME",
  check_sensors as "--check-sensors TIME",
  quiet_repeats as "--quiet-repeats TIME"
}

spec fn is_caught(signal: unix.SignalKind) -> Bool {
  any Signals.open_queue(these) returned _ { these.has(signal) }
}

fn main() -> u8 {
  // The supervisor gets the tries and the timeout from the command line.
  claim before supervisor.Supervisor.new(given, _) {
    any cli.read<Options>(_) returned asked {
      given.attempts == asked.tries and given.timeout == asked.timeout
    }
  }

  // The checks get their times from there too.
  claim before health.Health.new(_, given, limits, _) {
    any cli.read<Options>(_) returned asked {
      given.valves == asked.check_valves
        and given.sensors == asked.check_sensors
        and limits.attempts == asked.tries
        and limits.timeout == asked.timeout
    }
  }

  // So do the repeats and the joins.
  claim before repeats.Repeats.new(given) {
    any cli.read<Options>(_) returned asked { given == asked.quiet_repeats }
  }

  claim before joins.Joins.new(given) {
    any cli.read<Options>(_) returned asked { given == asked.quiet_repeats }
  }

  // The exit code is 1 just when there was an alarm.
  claim (result == 1) == (watch.run returned :alarm_raised)
  claim never uses supervisor.Supervisor.check_deadline except [watch.run]

  // After a watch, it's 0 or 4 only if every line was printed.
  claim result is not 0 | 4 or not watch.run called or output.print_until_closed returned true

  // From before a leak can reach it, no key or request to stop has its usual effect.
  claim before net.listen_udp(_, _) {
    is_caught(:int)
      and is_caught(:quit)
      and is_caught(:tstp)
      and is_caught(:term)
      and is_caught(:hup)
  }

  // It can't just return. Once it has its socket, it does keep watch.
  claim cli.read<Options> called
  claim after net.listen_udp returned _ { watch.run returned _ }

  options = cli.read<Options>("leakguard") catch e { return cli.report(e) }
  house = load_house() catch e { return io.report(2, "leakguard: {e}") }
  policy = Policy { attempts: options.tries, timeout: options.timeout }
  schedule = Schedule { valves: options.check_valves, sensors: options.check_sensors }
  (outcome, was_printed) = catch_signals(stops => {
    socket = net.listen_udp(house.listen_host, house.listen_port)
    output.print_during(
      () => watch.run(house, socket, stops, policy, schedule, options.quiet_repeats)
    )
  }) catch e {
    return io.report(2, "leakguard: {e}")
  }

  exit_code(outcome, was_printed)
}

// Gives `work` the signals that ask for a stop.
fn catch_signals<R: Owned, E>(work: fn(sockets.SignalQueue) -> R fails E) -> R {
  // Nobody reads this queue, and it stays open up to the exit, so Ctrl-Z (:tstp) never does
  // anything. Ctrl-\ (:quit) is here as well as below, since the queue below closes when `work`
  // ends, and another press would then kill the program before it could exit with its own code. The
  // other three don't need this, since Stet drops one that comes again soon after it was received.
  _ = Signals.open_queue([:tstp, :quit]) else panic("main's own task can catch these")
  sockets.receive_signals([:int, :quit, :term, :hup], work)
}

table exit_code(outcome: watch.Outcome, was_printed: Bool) -> u8 {
  :alarm_raised   | _     => 1
  _               | false => 3
  :trouble_stands | true  => 4
  :no_alarm       | true  => 0
}

fn load_house() -> House {
  settings.load(() => House(settings.read_json<HouseFile>(cli.given<Options>().file.path())))
}
