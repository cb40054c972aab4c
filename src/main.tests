// Starting the command. The tests of a running one are in end_to_end/, a file for each subject.
// They all run the real main, and harness/ plays its devices. Unless a test passes its own options,
// each valve gets three tries of one second.

import net
import server/scenarios { run_command, write_file }
import ./harness/devices { Recording, Valves, house_json, with_valves }

with scenarios, Valves = Recording.new()

// Runs the scene on a simulated machine that has the command and the sample house.
pub fn in_house(scene: fn()) {
  scenarios.run(main, autostart: false, files: [("house.json", house_json)], scene)
}

test "it refuses to start with a bad option, a bad file or a port that's taken" {
  (arguments, complaint) = each(
    ("house.json --tries 0", "must be at least 1"),
    ("house.json --tries 0", "--tries"),
    ("house.json --timeout 0s", "must be at least 100ms"),
    ("house.json --timeout 99ms", "must be at least 100ms"),
    ("house.json --timeout 99999us", "must be at least 100ms"),
    ("house.json --check-valves 99ms", "must be at least 100ms"),
    ("house.json --check-sensors 99ms", "must be at least 100ms"),
    ("house.json --check-valves 60s --check-sensors 0s", "must be at least 100ms"),
    ("house.json --quiet-repeats 99ms", "must be at least 100ms"),
    ("house.json --check-sensors 1h --quiet-repeats 0s", "must be at least 100ms"),
    ("house.json --quiet-repeats soon", "--quiet-repeats"),
    ("missing.json", "missing.json"),
    ("misspelled.json", "Did you mean sensors?"),
    ("spaced.json", "must be 1 to 64 letters"),
    ("two_branches.json", "tub is listed twice"),
    ("one_branch.json --quiet-repeats 700ms", "washer is listed twice"),
    ("house.json", "7400"),
  )
  in_house(() => with_valves(_ => {
    write_file("misspelled.json", house_json.replace("sensors", "sensor"))
    write_file("spaced.json", house_json.replace("washer", "the washer"))
    write_file("two_branches.json", house_json.replace(`"sink"`, `"sink", "tub"`))
    write_file("one_branch.json", house_json.replace(`"tub"`, `"tub", "washer"`))
    outcome = run_command(arguments)
    expect outcome.exit_code == 2 and outcome.stdout == ""
    expect outcome.stderr.contains(complaint)
  }))
}

test "it refuses an address that can't work, and never listens" {
  (good, bad, complaint) = each(
    ("127.0.0.1:7401", "127.0.0.1:7400", "the listen address"),
    ("127.0.0.1:7403", "127.0.0.1:7400", "the listen address"),
    ("127.0.0.1:7403", "239.255.255.255:7403", "a multicast address"),
    ("127.0.0.1:7401", "0.0.0.0:7401", "no device's address"),
    ("127.0.0.1:7400", "255.255.255.255:7400", "the broadcast address"),
  )
  in_house(() => {
    write_file("house.json", house_json.replace(good, bad))
    outcome = run_command(
      each(
        "house.json",
        "house.json --check-valves 100ms --check-sensors 100ms",
        "house.json --quiet-repeats 100ms",
      )
    )
    expect outcome.exit_code == 2 and outcome.stdout == ""
    expect outcome.stderr.contains(bad) and outcome.stderr.contains(complaint)
    expect Udp.listen never called
  })
}
