# leakguard

Shuts off the water when a sensor reports a leak. It orders that sensor's branch valve closed and
retries until the valve confirms. If the tries run out it turns to the main valve, and if that stays
silent too it prints an `ALARM` line. It can also [check for dead devices](#finding-dead-devices)
while the floor is still dry.

## Running it

    stet build
    tmp/main house.json --timeout 5s --tries 3

Those are the defaults, so a silent branch leads to the main after 15 s, and a silent main to the
alarm 15 s later. To see that happen, report a leak from another bash shell:

    echo "leak washer" > /dev/udp/127.0.0.1/7400

A timeout below 100ms is refused.

[house.json](house.json) is a sample of the homeowner's file. It says where to listen, where the main
valve is, and each branch's valve and sensors. Addresses are an IPv4 address and a port. Names are 1
to 64 ASCII letters, digits, dots, dashes or underscores, and case matters.

A file is refused if a valve has the same address and port as `listen` or is at 0.0.0.0, or if a valve
or `listen` is at 255.255.255.255 or a multicast address (224.0.0.0 to 239.255.255.255). Listening on
0.0.0.0 is allowed, and valves may share an address. Other unusable addresses aren't caught, such as a
subnet's broadcast address, or this machine's own address and port when `listen` is on 0.0.0.0.

Each event is a line on standard output, unless you [quiet the repeats](#quieting-a-drying-floor).
Alarms, and `TROUBLE` and `OK` lines, go to standard error too, in case the first is stuck or broken,
so a terminal shows them twice.

A report that comes while its branch's closure is pending joins that closure, and changes no order or
timer. A listed sensor that joins gets its usual `LEAK` line, once in each closure, even during a stop
or after the turn to the main. **Unlisted sensors and garbled reports share one closure, and join it
without a line**, so only the one that started it is named.

Ctrl-C, Ctrl-\\ (SIGQUIT), SIGTERM or SIGHUP asks the command to stop, and it first sees every pending
closure through, along with leaks that begin meanwhile. A second signal doesn't hurry it. With the
defaults, a closure takes up to about 30 s, so have a service manager wait. As soon as the last one has
ended, the port is free for a new copy, though the last lines may wait 5 s more for a slow reader.

Ctrl-Z (SIGTSTP) does nothing. But **a terminal with `tostop` set suspends a background run** as soon as
it prints, and no valve is closed while it's suspended. Run `stty -tostop` first, or send both streams
to a file.

| Exit code | Meaning |
|-|-|
| 0 | It stopped, had raised no alarm, standard output lost no line, and no trouble stood |
| 1 | It raised an alarm at some time in the run |
| 2 | It couldn't start: a bad option, a bad file or a port that's taken |
| 3 | There was no alarm, but at some time in the run standard output lost a line |
| 4 | A trouble stood when it stopped, and neither 1 nor 3 applies |

A line is lost if it can't be written, or is left out for a slow reader. Past 10,000 waiting lines,
alarms, `TROUBLE` and `OK` lines and the main's `CLOSED` lines are kept in memory, however many there
are, and the rest are only counted. Lines that `--quiet-repeats` hides aren't lost. **Exit code 3 is
about standard output alone**, so standard error can lose lines without a sign.

## Quieting a drying floor

    tmp/main house.json --quiet-repeats 1m

A floor stays wet long after the water is off, and each of its reports prints three more lines. This
option hides them. It's off by default, and a time below 100ms is refused.

A closure is a *repeat* if a listed sensor's well-formed report starts it less than TIME after the
branch valve confirmed the last closure that the same sensor started. That one may have been a repeat
too, so a puddle stays quiet for as long as it keeps reporting. Each sensor counts by itself, and an
unlisted sensor or a garbled report never starts a repeat.

A repeat sends its orders as usual, since someone may have reopened the valve. Of its lines it prints
only `CLOSED the main valve`, or **the `ALARM` if the main stays silent too**. After either, that
sensor's next closure prints everything. The lines for ignored messages, failed sends, troubles and
stopping, including `still wet`, are printed as usual.

A listed sensor that joins a closure is named even in a repeat. But with this option it isn't named, in
any closure that it joins, if its previous well-formed report was read less than TIME before.

## Finding dead devices

    tmp/main house.json --check-valves 10m --check-sensors 1h

The two options are independent, and off by default. A time below 100ms is refused.

- `--check-valves TIME` checks each valve, the main included, at the start and again TIME after its
  last check ended. A check has the same tries and timeout as an order.
- `--check-sensors TIME` expects an `alive` or a well-formed leak report from each listed sensor
  within TIME of its last one, or of the start.

Each trouble prints one line when it begins and one when it ends. A healthy house stays quiet.

| Begins | Ends | When it ends |
|-|-|-|
| `TROUBLE: the laundry valve doesn't answer` | `OK: the laundry valve answers again` | It answers a later check |
| `TROUBLE: sensor tub is silent` | `OK: sensor tub is heard again` | At its next `alive` or well-formed leak report |
| `TROUBLE: sensor tub has a low battery` | `OK: sensor tub has a good battery` | At its next `alive` without `low` |
| `TROUBLE: sensor wahser isn't in the file` | | Never. An `alive` came from that name |

A trouble isn't an alarm, and leaks are handled as usual meanwhile. A stop drops pending checks, and
from then on no check is sent and no trouble begins or ends.

Checks share the orders' socket, so enough of them can crowd it. On one machine, checking 10,000
valves every 500 ms lost nothing and kept each order within about 1 ms of its leak, but with 50,000
the answers overflowed the socket's buffer, as a flood does. Linux also counts what's sent to an
absent device on the local network against the socket's room to send, for a few seconds. So many
absent valves, checked with times near 100ms, might hold up an order. That hasn't been tried.

## Device messages

Each message is one line of text in its own UDP datagram. Devices send to the `listen` address.

| From | Message | When |
|-|-|-|
| A sensor | `leak SENSOR` | Every few seconds while it's wet, since a datagram can be lost |
| leakguard | `close VALVE ID` | To the valve's address. A retry has the same ID. The main's name is `main` |
| A valve | `closed VALVE ID` | Once it's shut, for each order that it gets, even if it was shut already |
| A sensor | `alive SENSOR`, or `alive SENSOR low` if its battery is low | Now and then while it's dry. Without `--check-sensors`, it's ignored without a line |
| leakguard | `check VALVE ID` | With `--check-valves`. A retry has the same ID, which no order or other check has |
| A valve | `ready VALVE ID` | For each check that it gets, without moving. One that isn't awaited is ignored without a line |

A leak at a sensor that isn't in the file goes straight to the main. So does a *garbled report*: a
datagram whose first word is exactly `leak`, but which isn't well formed, such as
`leak washing machine`. No branch is guessed, even if it contains a listed name. Its `LEAK` line shows
what followed `leak`, trimmed and then cut to 64 bytes, with `?` for each byte outside printable
ASCII, or just `?` if nothing followed.

Any other message that can't be read is logged and ignored. That includes `LEAK washer`, `leaks` and
a garbled `closed`, `alive` or `ready`, so **a sensor that gets the first word wrong closes no valve**.

Messages aren't authenticated, so keep the devices on a network that you trust. There's no message
that opens a valve.

It isn't built to stand up to a hostile network. Each stray message prints a line, so a flood can fill
a log's disk. It can also crowd out real messages, and delay each order by about a second. During a
stop, each new sensor's name and each different garbled report, of up to 64 KB, is kept in memory, so
a flood of those can prolong the stop, or use up the memory and end the command with closures pending.
With `--check-sensors`, each unlisted name that sends `alive` is kept in memory for the whole run.

## What's proved, and what's tested

### Proved

The file (src/house.stet). If it's accepted:
- Each sensor leads to the branch that lists it, and any other sensor, or a garbled report, to no
  branch.
- Each valve, and the main, has the address that's written for it.
- No valve is at 0.0.0.0 or at the address and port that it listens on, and neither a valve nor that
  address is 255.255.255.255 or multicast.

The messages (src/protocol.stet):
- A datagram is read as a leak just when its first word is `leak`.
- A well-formed report is read as its sensor's name, and any other as a garbled report with its own
  bytes.
- The text that's taken from a datagram to be shown, for a sensor or a valve, is all printable ASCII.

The decisions (src/supervisor.stet):
- A branch's leak starts an order for that branch's valve, unless its closure is already pending or
  that same sensor has already reported during the current stop. An unlisted sensor's leak or a
  garbled report does the same for the main.
- A closure ends only by a confirmation or an alarm, and within a bounded number of timeouts.
- A branch's closure turns to the main only when its valve has had every try, each with its full
  timeout. It ends in an alarm only when the main has had the same. The tries and the timeout are
  the ones that were read from the command line.
- A try has no deadline until the supervisor is told that its sending has ended. One that couldn't
  be sent still counts.
- A reply ends the one closure that's waiting for that very order. Any other reply changes nothing,
  including one with another run's number, and no order's number is used twice in a run.
- A leak, reply or timeout for one closure leaves every other closure as it was.
- During a stop, each sensor starts at most one more closure.

The checks (src/health.stet, src/valve_checks.stet and src/sensor_checks.stet):
- They start with each of the house's valves and sensors, and with the times and tries that were
  read from the command line.
- Until a stop, each of those devices stays checked with the same TIME, whatever messages come. A
  sensor's message changes no valve's check, and a `ready` changes no sensor's time.
- A checked sensor is always either being timed or in trouble as silent. It becomes silent just when
  its time has run out, and each `alive` or well-formed leak report gives it its whole time again.
- Only a sensor's own `alive` begins or ends its low battery. An unlisted name's trouble never ends.
- A valve's trouble begins just when a check's last try has had its full timeout. Any other valve
  whose rest or try has run out is given a check to send.
- A `ready` counts just when that very check is pending, and only then ends its valve's trouble.
- Each new check has a new number, and the checks' run number isn't the orders'.
- A trouble that begins or ends adds a line to the waiting output, which keeps it for both streams
  however full it is. One that already stands adds none.
- Once a stop has begun, no check is decided on, and no trouble begins or ends.

The repeats (src/repeats.stet and src/watch.stet):
- A branch's closure is a repeat just when it starts less than TIME after the branch valve confirmed
  the last one that its sensor started. TIME is the one that was read from the command line, and the
  clock is read as each message is handled.
- No closure is a repeat without the option, and an unlisted sensor's or a garbled report's never is.
- An alarm or a `still wet` is never hidden.
- A closure that isn't a repeat prints all of its own lines, and a repeat only the main's `CLOSED` or
  its alarm. That's proved for the `no answer` and `out of tries` lines. For `LEAK`, the first `closing`
  and `CLOSED`, it's only tested.
- All that's proved here of orders and alarms holds with or without the option.

The joins (src/joins.stet and src/watch.stet):
- A report that joins a closure is given a `LEAK` line just when it's a listed sensor's, that sensor
  hasn't started or joined this closure, and `--quiet-repeats` doesn't find its previous report less
  than TIME old.
- A listed sensor's first well-formed report in a run is always given a `LEAK` line, whatever is
  pending, with or without `--quiet-repeats`, and during a stop too.

The event loop (src/watch.stet), which waits for an event and then does what's due, in rounds:
- It runs whenever the socket could be opened.
- Each datagram that's received is parsed. A leak goes to the supervisor under its sensor's branch,
  and a reply as it was parsed. An `alive` or a `ready` goes to the checks as it was parsed, and
  changes no closure. A garbled message or a `closed` changes no check or trouble.
- Every round moves on each closure whose time has run out, and times out no other. The limit that
  it sets on its wait is the time to the earliest deadline, of a closure or a check.
- Deadlines, including the checks', are judged in every round, against a time from before the socket
  was last read.
- Each order that's decided is handed over to be sent in that same round, and no other order is.
- The task that gets an order tries to send its message once, to that valve's address. It then
  leaves the loop a receipt. If the order left, the receipt's time was read after that. The same goes
  for a check, whose message never begins with `close`.
- A round that raises an alarm adds an alarm line to the waiting output, which keeps it for both
  streams however full it is. The exit code is 1 just when the main stayed silent or a wait on the
  socket failed.
- A signal that the loop receives begins a stop, and nothing else does but a failed socket. The loop
  returns only once it's stopping and no closure is pending, and starts no round after that.
- It closes the socket after that, and not before. That it does so at once is only tested.

The output (src/output.stet and src/report.stet):
- The main's `CLOSED` line is kept for standard output however many lines are waiting, and isn't
  copied to standard error.
- Any other line either joins the waiting ones, or is remembered as left out for the rest of the run.
- A watch ends with exit code 0 or 4 only if the task that prints found that no write had failed and no
  line had been left out. That it writes every waiting line before it looks is only tested.

### Where the proofs stop

They're about calls that return, and take Stet's library and the clock on trust. These are only
tested:
- Reading the JSON, the options and their defaults, which other files are refused, and what a refusal
  says.
- Parsing a reply or an `alive`, which bytes a name may have, and which part of a garbled report is
  shown.
- The wording of an order, a check and each printed line, and so that no line shows a device's bytes
  by some other route.
- The queues between the loop and the sending tasks, and so that each receipt starts its try's timer,
  and that a send which hangs delays no other.
- That each check that's decided on is sent, that it's made at the start, and that a stop drops
  those on their way out.
- That checks don't delay an order.
- That no closure, and no message from another device of the same kind, changes when a device is due.
- That a whole run gives the same orders at the same times with and without `--quiet-repeats`, and
  the same lines for ignored messages, failed sends and stopping.
- Real time: that orders leave promptly, that waiting replies are all read before a deadline is
  checked, and how many seconds a stop takes.
- Writing the waiting lines to the two streams, catching signals, and the rest of the rules for exit
  codes 0, 2, 3 and 4.
- That each run draws a different number. It's random, so a match is unlikely but possible.

Two things are checked at run time, by a panic: that an order's or a check's valve is in the file, and that the
queues take all that they're given.

### The tests

They run the whole command on a simulated network, with generated houses and datagrams, with valves
that answer late, twice or never, on a slow machine, and with sends, sockets and output that fail.
Sensors' troubles, valves' checks and `LEAK` lines are compared with plain models. Generated runs are
played with and without `--quiet-repeats`, and a model says which lines may differ.
test/real_devices.py runs the built program with real sockets and signals, with the largest datagram,
under a flood, with its output slow, with either stream stuck, closed or full, with a thousand
closures pending, with a thousand dead branches, with a thousand puddles, and frozen while its devices
answer.
