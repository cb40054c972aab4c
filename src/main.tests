// Starting the command. The tests of a running one are in end_to_end/, a file for each subject.
// They all run the real main, and harness/ plays its devices. Unless a test passes its own options,
// each valve gets three tries of one second.

import net
import server/scenarios { run_command, write_file }
import ./harness/devices { Recording, Valves, house_json, with_valves }

with scenarios, Valves = Recording.new()

// Runs the scene on a simulated machine that has the command and the sample house.
pub fn in_house(scene: fn()) {
  scenarios.run(main, autostart: false, files: [("house.json", house_json)], scene)
}

test "the help lists each option" {
  help = """
    usage: leakguard [options] FILE
    Closes water valves when sensors report leaks.
      FILE                  the house's valves and sensors, as JSON
      --timeout TIME        how long a valve has to answer each try, 100ms or more (5s by default)
      --tries N             how many times each valve is sent its order (3 by default)
      --check-valves TIME   check each valve this long after its last check, 100ms or more
      --check-sensors TIME  report a sensor that's silent for this long, 100ms or more
      --quiet-repeats TIME  hide a sensor's closure this soon after its last, 100ms or more
      -h, --help
    """
  in_house(() => {
    outcome = run_command("--help")
    expect outcome.exit_code == 0 and outcome.stdout == "{help}\n"
  })
}

test "it refuses to start with a bad option, a bad file or a port that's taken" {
  (arguments, complaint) = each(
    ("house.json --tries 0", "must be at least 1"),
    ("house.json --tries 0", "--tries"),
    ("house.json --timeout 0s", "must be at least 100ms"),
    ("house.json --timeout 99ms", "must be at least 100ms"),
    ("house.json --timeout 99999us", "must be at least 100ms"),
    ("house.json --check-valves 99ms", "must be at least 100ms"),
    ("house.json --check-sensors 99ms", "must be at least 100ms"),
    ("house.json --check-valves 60s --check-sensors 0s", "must be at least 100ms"),
    ("house.json --quiet-repeats 99ms", "must be at least 100ms"),
    ("house.json --check-sensors 1h --quiet-repeats 0s", "must be at least 100ms"),
    ("house.json --quiet-repeats soon", "--quiet-repeats"),
    ("missing.json", "missing.json"),
    ("misspelled.json", "Did you mean sensors?"),
    ("spaced.json", "must be 1 to 64 letters"),
    ("two_branches.json", "tub is listed twice"),
    ("one_branch.json --quiet-repeats 700ms", "washer is listed twice"),
    ("two_mains.json", "two valves are named main"),
    ("host_name.json", "isn't an IPv4 address and a port"),
    ("far_valve.json", "the valve kitchen can't be reached"),
    ("house.json", "7400"),
  )
  in_house(() => with_valves(_ => {
    write_file("misspelled.json", house_json.replace("sensors", "sensor"))
    write_file("spaced.json", house_json.replace("washer", "the washer"))
    write_file("two_branches.json", house_json.replace(`"sink"`, `"sink", "tub"`))
    write_file("one_branch.json", house_json.replace(`"tub"`, `"tub", "washer"`))
    write_file("two_mains.json", house_json.replace("kitchen", "main"))
    write_file("host_name.json", house_json.replace("127.0.0.1:7403", "kitchen.lan:7403"))
    write_file("far_valve.json", house_json.replace("127.0.0.1:7403", "192.168.1.20:7403"))
    outcome = run_command(arguments)
    expect outcome.exit_code == 2 and outcome.stdout == ""
    expect outcome.stderr.contains(complaint)
  }))
}

test "it refuses an address that can't work, and never listens" {
  (good, bad, complaint) = each(
    ("127.0.0.1:7401", "127.0.0.1:7400", "the listen address"),
    ("127.0.0.1:7403", "127.0.0.1:7400", "the listen address"),
    ("127.0.0.1:7403", "239.255.255.255:7403", "a multicast address"),
    ("127.0.0.1:7401", "0.0.0.0:7401", "no device's address"),
    ("127.0.0.1:7400", "255.255.255.255:7400", "the broadcast address"),
  )
  in_house(() => {
    write_file("house.json", house_json.replace(good, bad))
    outcome = run_command(
      each(
        "house.json",
        "house.json --check-valves 100ms --check-sensors 100ms",
        "house.json --quiet-repeats 100ms",
      )
    )
    expect outcome.exit_code == 2 and outcome.stdout == ""
    expect outcome.stderr.contains(bad) and outcome.stderr.contains(complaint)
    expect Udp.listen never called
  })
}
