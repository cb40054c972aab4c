# leakguard

Shuts off the water when a sensor reports a leak. It orders that sensor's branch valve closed and
retries until the valve confirms. If the tries run out it turns to the main valve, and if that stays
silent too it prints an `ALARM` line.

## Running it

    stet build
    tmp/main house.json --timeout 5s --tries 3

Those are the defaults, so a silent branch leads to the main after 15 s, and a silent main to the
alarm 15 s later. To see that happen, report a leak from another bash shell:

    echo "leak washer" > /dev/udp/127.0.0.1/7400

[house.json](house.json) is a sample of the homeowner's file. It says where to listen, where the main
valve is, and each branch's valve and sensors. Addresses are an IPv4 address and a port. Names are 1
to 64 ASCII letters, digits, dots, dashes or underscores, and case matters.

Each event is a line on standard output. Ctrl-C, SIGTERM or SIGHUP asks the command to stop, and it
first sees every pending closure through, along with leaks that begin meanwhile. A second signal
doesn't hurry it. With the defaults, a closure takes up to 30 s, so have a service manager wait.

| Exit code | Meaning |
|-|-|
| 0 | It stopped, and had raised no alarm |
| 1 | It raised an alarm at some time in the run |
| 2 | It couldn't start: a bad option, a bad file or a port that's taken |
| 3 | There was no alarm, but some output couldn't be written |

## Device messages

Each message is one line of text in its own UDP datagram. Devices send to the `listen` address.

| From | Message | When |
|-|-|-|
| A sensor | `leak SENSOR` | Every few seconds while it's wet, since a datagram can be lost |
| leakguard | `close VALVE ID` | To the valve's address. A retry has the same ID. The main's name is `main` |
| A valve | `closed VALVE ID` | Once it's shut, for each order that it gets, even if it was shut already |

Messages aren't authenticated, so keep the devices on a network that you trust. There's no message
that opens a valve.

## What's proved, and what's tested

These are proved of the code that decides what to do (src/supervisor.stet):
- A branch's leak starts an order for that branch's valve, unless its closure is already pending or
  has ended during the current stop.
- A closure ends only by a confirmation or an alarm, and within a bounded number of timeouts.
- A branch's closure turns to the main only when its valve has had every try, each with its full
  timeout. It ends in an alarm only when the main has had the same.
- A reply ends the one closure that's waiting for that very order. Any other reply changes nothing,
  and no order's number is used twice in a run.
- A leak, reply or timeout for one closure leaves every other closure as it was.
- The event loop returns only once it's stopping and no closure is pending.

The rest is only tested: reading the file and the messages, finding a sensor's branch, sending the
orders on time, printing the alarm, signals, exit codes, and ignoring replies from before a restart.
The tests run the whole command on a simulated network, with valves that answer late, twice or never.
test/real_devices.py runs the built program with real sockets and signals, under a flood, with its
output stuck or closed, and with a thousand closures pending.
