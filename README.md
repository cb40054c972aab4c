# leakguard

leakguard shuts off the water when a sensor reports a leak. It orders the valve of that sensor's branch
closed, and tries again until the valve confirms. If the tries run out it turns to the main valve, and
if that stays silent too it prints an alarm. It can also find dead devices while the floor is still dry.

It has no drivers for any make of device. **Your sensors and valves have to speak
[its messages](#messages)**, which are short lines of text sent over UDP.

## Running it

Build the program, and start it with the sample house:

    stet build
    tmp/main house.json --timeout 1s --tries 2

In [house.json](house.json), the sensor `washer` belongs to the `laundry` valve. Play that sensor from
another bash shell:

    echo "leak washer" > /dev/udp/127.0.0.1/7400

Nothing is playing the valves, so in four seconds you see every step up to the alarm. Then press Ctrl-C
in the first shell. This is the whole of its standard output:

    2027-01-07T07:58:06.275722Z watching for leaks on 127.0.0.1:7400
    2027-01-07T07:58:07.276801Z laundry: LEAK at washer
    2027-01-07T07:58:07.276811Z laundry: closing the laundry valve (order 6382544981449701231-1)
    2027-01-07T07:58:08.277008Z laundry: no answer, try 2 for the laundry valve (order 6382544981449701231-1)
    2027-01-07T07:58:09.277557Z laundry: out of tries, closing the main valve (order 6382544981449701231-2)
    2027-01-07T07:58:10.278103Z laundry: no answer, try 2 for the main valve (order 6382544981449701231-2)
    2027-01-07T07:58:11.278689Z laundry: ALARM: the main valve (order 6382544981449701231-2) never answered. SHUT OFF THE WATER BY HAND.
    2027-01-07T07:58:12.279580Z stopping, with 0 closures to see through
    2027-01-07T07:58:12.279703Z stopped

Two parts vary. Each line begins with the time in UTC, and the long number before the dash in an order's
ID is drawn at random for each run. A terminal shows the alarm twice, since it goes to standard error too.

A working valve would have answered the first order, and the fourth line would have ended the matter with
`laundry: CLOSED the laundry valve` and the order's ID.

All that's done about one leak, from the first order to a confirmation or the alarm, is called a
*closure*. A report that comes while its branch's closure is pending *joins* that closure, and changes no
order or timer. A listed sensor that joins gets a `LEAK` line, once in each closure. A report that comes
after the closure has ended starts a new one, since someone may have reopened the valve.

## The house's file

The file is JSON, like the sample. It says where to listen, where the main valve is, and each branch's
valve and sensors. An address is an IPv4 address and a port. A name is 1 to 64 ASCII letters, digits,
dots, dashes or underscores, and case matters. Valves may share an address, and `listen` may be on 0.0.0.0.

The file is refused if:
- It has an unknown key, lists a sensor or a valve twice, or names a branch `main`.
- A valve is at 0.0.0.0, or has the same address and port as `listen`.
- A valve or `listen` is at 255.255.255.255 or a multicast address (224.0.0.0 to 239.255.255.255).
- `listen` is a loopback address while a valve is elsewhere.

## Options

| Option | Default | What it does |
|-|-|-|
| `--timeout TIME` | 5s | Gives a valve this long to answer each try. |
| `--tries N` | 3 | Sends each valve its order up to this many times. N must be at least 1. |
| `--check-valves TIME` | off | Checks each valve, the main included, at the start and again TIME after its last check ended. A check has the same tries and timeout as an order. |
| `--check-sensors TIME` | off | Expects an `alive` or a well-formed leak report from each listed sensor within TIME of its last one, or of the start. |
| `--quiet-repeats TIME` | off | Hides the lines that a drying floor would keep printing. |

A TIME is written like `500ms`, `5s`, `10m` or `1h`, and one below 100ms is refused. With the defaults, a
silent branch leads to the main after 15 s, and a silent main to the alarm 15 s later.

### Finding dead devices

What a check finds is called a *trouble*. It prints one line when it begins and one when it ends, so a
healthy house stays quiet. A trouble isn't an alarm, and leaks are handled as usual meanwhile.

| Begins | Ends | When it ends |
|-|-|-|
| `TROUBLE: the laundry valve doesn't answer` | `OK: the laundry valve answers again` | The valve answers a later check. |
| `TROUBLE: sensor tub is silent` | `OK: sensor tub is heard again` | The sensor sends `alive` or a well-formed leak report. |
| `TROUBLE: sensor tub has a low battery` | `OK: sensor tub has a good battery` | The sensor sends `alive` without `low`. |
| `TROUBLE: sensor wahser isn't in the file` | | It never does. An `alive` came from that name. |

### Quieting a drying floor

A floor stays wet long after the water is off, and each of its reports prints three more lines. With
`--quiet-repeats`, a closure is a *repeat* if a listed sensor's well-formed report starts it less than
TIME after the branch valve confirmed the last closure that the same sensor started. That one may have
been a repeat too, so a puddle stays quiet for as long as it keeps reporting.

A repeat sends its orders as usual. Of its own lines it prints only `CLOSED the main valve`, or the alarm.
After either, that sensor's next closure prints everything. The lines for ignored messages, failed sends,
troubles and stopping, including `still wet`, are never hidden.

A listed sensor that joins a repeat is still named. But with this option it isn't named, in any closure
that it joins, if its previous well-formed report came less than TIME before.

## Messages

Each message is one line of text in its own UDP datagram. Devices send to the `listen` address, and
leakguard sends to each valve's address. The main valve's name is `main`.

| From | Message | When it's sent |
|-|-|-|
| A sensor | `leak SENSOR` | Every few seconds while it's wet, since a datagram can be lost. |
| leakguard | `close VALVE ID` | For each try of an order. Every try has the same ID. |
| A valve | `closed VALVE ID` | Once it's shut, for each order that it gets, even if it was shut already. |
| A sensor | `alive SENSOR`, or `alive SENSOR low` if its battery is low | Now and then while it's dry. Without `--check-sensors`, it's ignored without a line. |
| leakguard | `check VALVE ID` | For each try of a check. Every try has the same ID, which no order or other check has. |
| A valve | `ready VALVE ID` | For each check that it gets, without moving. |

A leak at a sensor that isn't in the file goes straight to the main. So does a *garbled report*, which is
a datagram whose first word is exactly `leak` but which isn't well formed, such as `leak washing machine`.
No branch is guessed, even if it contains a listed name. Any other message that can't be read is logged
and ignored.

## Stopping, output and exit codes

Ctrl-C, Ctrl-\\ (SIGQUIT), SIGTERM or SIGHUP asks leakguard to stop, and Ctrl-Z does nothing. It drops its
checks, but first sees every pending closure through, and a second signal doesn't hurry it. So have a
service manager wait. A leak that begins meanwhile is seen through too, though each sensor can start only
one more closure, and after that is only logged as `still wet`. As soon as the last closure has ended, the
port is free for a new copy.

Each event is a line on standard output. Alarms, and `TROUBLE` and `OK` lines, go to standard error too,
in case the first is stuck or broken. Output that isn't read never holds up a valve.

| Exit code | Meaning |
|-|-|
| 0 | It stopped, and none of the others applies. |
| 1 | It raised an alarm at some time in the run. If its socket fails, that's an alarm too, and it stops as if it had been asked to. |
| 2 | It couldn't start, because of a bad option, a bad file or a port that's taken. |
| 3 | There was no alarm, but standard output lost a line, which couldn't be written or was left out for a slow reader. Lines that `--quiet-repeats` hides don't count. |
| 4 | A trouble stood when it stopped, and neither 1 nor 3 applies. |

## Limits

**It knows only what the devices tell it.**
- A valve's confirmation is taken as the end of the leak. A sensor that stays wet behind it, as when it's
  listed under the wrong branch, never leads to the main.
- A valve that answers checks but ignores orders isn't reported as a trouble.
- A sensor that gets the first word wrong, as in `LEAK washer` or `leaks`, closes no valve.
- An alarm can follow the main's confirmation of another leak's order. Each leak that reaches the main
  gives it an order of its own, and needs its own reply.
- Unlisted sensors and garbled reports share one closure, and only the one that started it is named.
- Some unusable addresses aren't refused, such as a subnet's broadcast address, or this machine's own
  address and port when `listen` is on 0.0.0.0.
- No message opens a valve.

**It has to be kept running.**
- Nothing is saved. After a kill or a power cut, a closure starts again only at a wet sensor's next report,
  and each trouble has to be found again.
- A long freeze can overflow the socket, which loses messages without a line. That can miss a leak, close
  the main needlessly or report a healthy device.
- A terminal with `tostop` set suspends a background run as soon as it prints, and no valve is closed while
  it's suspended. Run `stty -tostop` first, or send both streams to a file.

**Its output has to be read.**
- Past 10,000 waiting lines, more are left out and only counted. Alarms, `TROUBLE` and `OK` lines and the
  main's `CLOSED` lines are still kept in memory, however many there are.
- At the end of a stop, the last lines wait only 5 s for their reader.
- Standard error can lose lines without a sign, even in the exit code.

**It needs a network that you trust, and that isn't crowded.**
- Messages aren't authenticated.
- Each stray message prints a line, so a flood can fill a log's disk. It can also crowd out real messages,
  and delay each order by about a second.
- During a stop, each new sensor's name and each different garbled report, of up to 64 KB, is kept in
  memory. A flood of those can prolong the stop, or use up the memory and end the program with closures
  pending. With `--check-sensors`, each unlisted name that sends `alive` is kept for the whole run.
- Checks share the orders' socket. On one machine, checking 10,000 valves every 500 ms lost nothing and
  kept each order within about 1 ms of its leak, but with 50,000 the answers overflowed the socket.
- For a few seconds, Linux counts what's sent to an absent device against the socket's room to send. So
  many absent valves, checked with times near 100ms, might hold up an order. That hasn't been tried.

## What's proved, and what's only tested

`stet prove` proves these promises for every input. They're about what the program decides, with or
without the options. They take Stet's library and the clock on trust, and don't cover a crash.

- **The right valve is ordered closed.** A listed sensor's report starts an order for its own branch's
  valve, at the address in the file. An unlisted sensor's or a garbled report starts one for the main. The
  only exceptions are a report that joins a closure, and one whose sensor was already heard during a stop.
- **No leak is forgotten.** A closure ends only with a confirmation or an alarm, and after a bounded number
  of timeouts.
- **The house doesn't lose its water too soon.** A branch's closure turns to the main only when its valve
  has had every try, each with its full timeout. It ends in an alarm only when the main has had the same.
  A try that couldn't be sent counts as one.
- **A stalled valve changes no other closure,** and each closure moves on when its own time has run out.
- **A reply counts only for the order that it answers,** and no order's ID is used twice in a run.
- **A stop abandons no closure.** The watch ends, and gives up its port, only when a signal has come or
  the socket has failed, and no closure is pending.
- **An alarm is never hidden or left out.** It joins the lines that wait for both streams, however many
  there are. The exit code is 1 just when the main stayed silent or a wait on the socket failed.
- **A listed sensor's first report is given a `LEAK` line,** whatever is pending, though a slow reader may
  miss it. A sensor that joins a closure is given one just when this page and NOTES.md say.
- **A closure is a repeat just when this page says,** and never without `--quiet-repeats`.
- **No message turns off the checks.** Until a stop, a sensor is reported as silent just when its TIME has
  run out, and a valve just when a check's last try has. An `alive` or a `ready` changes no closure.
- **Text that's taken from a datagram to be shown is all printable ASCII.**
- **No accepted file has a valve at 0.0.0.0, 255.255.255.255, a multicast address or `listen`.**

These are only tested, or proved only in part:
- Everything in real time: that orders leave promptly, that a send which hangs or a check delays no order,
  that waiting replies are all read before a valve is blamed, and how long a stop takes.
- That each order and check reaches the task that sends it, and that its timeout then starts.
- Reading the options, the JSON, and every message but a leak report, and which other files are refused.
- The wording of each message and line, and so that a device's bytes reach the output by no other route.
- Which lines a repeat hides, and that whole runs give the same orders with and without `--quiet-repeats`.
- That valves are checked from the start, and that one device's messages never put off another's trouble.
- Writing the lines to the two streams, catching signals, and exit codes 0, 2, 3 and 4.
- That a reply from before a restart confirms nothing. IDs are random, so a match is unlikely but possible.

`stet test` runs the whole program on a simulated network, with generated houses and messages, valves that
answer late, twice or never, a slow machine, and sends, sockets and output that fail. It compares troubles,
checks, `LEAK` lines and repeats with plain models. With `--scripts` it also runs the built program with
real sockets and signals, under a flood, with stuck output and with a thousand branches. No test uses real
devices, or a network beyond this machine.
