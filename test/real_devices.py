#!/usr/bin/env python3
"""Plays sensors and valves for the built program, with real sockets, signals and pipes."""

import contextlib
import json
import os
import pty
import select
import signal
import socket
import subprocess
import termios
import threading
import time

SUPERVISOR = ("127.0.0.1", int(os.environ["PORT"]))
PATIENCE = 30  # In seconds. Only a failing test waits this long.


def device():
    udp = socket.socket(socket.AF_INET, socket.SOCK_DGRAM)
    udp.bind(("127.0.0.1", 0))
    udp.settimeout(PATIENCE)
    return udp


def address(udp):
    return "%s:%d" % udp.getsockname()


def tell(udp, message):
    udp.sendto(message.encode(), SUPERVISOR)


def next_order(valve):
    verb, name, order_id = valve.recv(1000).decode().split()
    assert verb == "close"
    return name, order_id


def confirm_next(valve):
    name, order_id = next_order(valve)
    tell(valve, f"closed {name} {order_id}")
    return name


def write_house(branch_count):
    """Sensor sN belongs to valve vN, and one socket plays all the branches."""
    main, branches = device(), device()
    with open("house.json", "w") as file:
        json.dump({
            "listen": "%s:%d" % SUPERVISOR,
            "main": address(main),
            "branches": [
                {"valve": f"v{n}", "address": address(branches), "sensors": [f"s{n}"]}
                for n in range(branch_count)
            ],
        }, file)
    return main, branches


@contextlib.contextmanager
def program(timeout, stdout, stderr, options=()):
    command = [os.environ["PROGRAM"], "house.json", "--timeout", timeout, *options]
    # It has its own group, as a shell's job does, since an orphaned group never sees SIGTSTP.
    with subprocess.Popen(
        command, stdout=stdout, stderr=stderr, text=True, process_group=0
    ) as process:
        try:
            yield process
        finally:
            process.kill()


@contextlib.contextmanager
def house(branch_count, timeout, *options, stderr=None):
    main, branches = write_house(branch_count)
    with program(timeout, subprocess.PIPE, stderr, options) as process:
        assert "watching for leaks" in process.stdout.readline()
        yield process, main, branches


def a_stop_waits_for_the_main():
    with house(1, "500ms") as (process, main, branches):
        tell(branches, "leak s0")
        for stop in (signal.SIGTERM, signal.SIGINT, signal.SIGINT):
            assert next_order(branches)[0] == "v0"
            process.send_signal(stop)
        assert confirm_next(main) == "main"
        output, _ = process.communicate(timeout=PATIENCE)
        assert process.returncode == 0 and "v0: CLOSED the main valve" in output, output


def a_leak_that_arrives_with_the_stop_is_not_lost():
    with house(1, "5s") as (process, _, branches):
        process.send_signal(signal.SIGSTOP)
        for message in ["noise"] * 20 + ["leak s0"]:
            tell(branches, message)
        process.send_signal(signal.SIGTERM)
        process.send_signal(signal.SIGCONT)
        assert confirm_next(branches) == "v0"
        assert process.wait(PATIENCE) == 0


def the_largest_garbled_report_closes_the_main():
    with house(1, "5s") as (process, main, branches):
        tell(branches, "")
        branches.sendto(b"leak s0\n\x1b[2J".ljust(65507, b"\xff"), SUPERVISOR)
        assert confirm_next(main) == "main"
        process.terminate()
        output, _ = process.communicate(timeout=PATIENCE)
        assert process.returncode == 0 and output.count("couldn't be read") == 1, output
        assert "unlisted sensor: LEAK at s0??[2J" + "?" * 57 + "\n" in output, output


def a_flood_and_unread_output_hold_nothing_up():
    with house(2, "500ms") as (process, main, branches):
        for _ in range(1000):  # These print several times what the pipe holds.
            tell(branches, "leak s1")
            confirm_next(branches)

        def chatter():
            while process.poll() is None:
                tell(branches, "noise")
                tell(branches, "leak s0")

        threading.Thread(target=chatter).start()
        assert next_order(main)[0] == "main"
        process.terminate()
        assert process.wait(PATIENCE) == 1


def overfill_output(branches):
    """Has the program print more lines than the pipe and its own backlog hold."""
    for _ in range(6000):
        tell(branches, "leak s1")
        confirm_next(branches)


def an_alarm_waits_for_a_slow_reader():
    with house(2, "500ms") as (process, main, branches):
        overfill_output(branches)
        tell(branches, "leak s0")
        for _ in range(3):
            assert next_order(main)[0] == "main"
        process.terminate()
        time.sleep(1.5)  # The alarm is raised meanwhile, and the last lines then wait for 5 s.
        output, _ = process.communicate(timeout=PATIENCE)
        assert process.returncode == 1 and "more left out" in output
        assert output.count("v0: ALARM") == 1


def output_that_is_never_read_is_reported_as_lost():
    with house(2, "5s") as (process, _, branches):
        overfill_output(branches)
        process.terminate()
        assert process.wait(PATIENCE) == 3


def a_closed_pipe_does_not_end_it():
    with house(1, "5s") as (process, _, branches):
        process.stdout.close()
        for _ in range(2):
            tell(branches, "leak s0")
            assert confirm_next(branches) == "v0"
        process.terminate()
        assert process.wait(PATIENCE) == 3


def broken_stream(fault):
    """Returns a descriptor that takes no output."""
    if fault == "full disk":
        return os.open("/dev/full", os.O_WRONLY)
    reader, writer = pty.openpty() if fault == "paused terminal" else os.pipe()
    if fault == "paused terminal":
        termios.tcflow(writer, termios.TCOOFF)
    elif fault == "closed pipe":
        os.close(reader)
    else:
        while select.select([], [writer], [], 0)[1]:
            os.write(writer, bytes(select.PIPE_BUF))
    return writer


def alarms_get_out_while_either_stream_works():
    for fault in ("full disk", "closed pipe", "full pipe", "paused terminal"):
        for broken, working in (("stdout", "stderr"), ("stderr", "stdout")):
            _, branches = write_house(2)
            streams = {broken: broken_stream(fault), working: subprocess.PIPE}
            with program("100ms", **streams) as process:
                stream = getattr(process, working).fileno()
                seen, give_up = b"", time.monotonic() + PATIENCE
                for n in range(2):  # The second shows that the first held nothing up.
                    while b"v%d: ALARM" % n not in seen:
                        assert time.monotonic() < give_up, f"no alarm with a {fault} as {broken}"
                        tell(branches, f"leak s{n}")
                        if select.select([stream], [], [], 0.1)[0]:
                            seen += os.read(stream, 65536)


def a_thousand_closures_can_be_pending():
    with house(1000, "60s") as (process, _, branches):
        orders = []
        for n in range(1000):
            tell(branches, f"leak s{n}")
            orders.append(next_order(branches))
        assert [name for name, _ in orders] == [f"v{n}" for n in range(1000)]

        process.terminate()
        for name, order_id in reversed(orders):
            tell(branches, f"closed {name} {order_id}")
            assert any(f"{name}: CLOSED the {name} valve" in line for line in process.stdout)
        assert process.wait(PATIENCE) == 0


def next_answer(valve):
    """Waits for a check, and returns the message that would answer it."""
    verb, name, check_id = valve.recv(1000).decode().split()
    assert verb == "check"
    return f"ready {name} {check_id}"


def troubles_go_to_both_streams_and_wait_for_a_slow_reader():
    with house(2, "5s", "--check-sensors", "1h", stderr=subprocess.PIPE) as (process, _, branches):
        overfill_output(branches)
        lines = []
        for message in ("alive s0 low", "alive s0", "alive attic"):
            tell(branches, message)
            lines.append(process.stderr.readline())
        assert [line.split(" ", 1)[1] for line in lines] == [
            "TROUBLE: sensor s0 has a low battery\n",
            "OK: sensor s0 has a good battery\n",
            "TROUBLE: sensor attic isn't in the file\n",
        ], lines
        process.terminate()
        output, _ = process.communicate(timeout=PATIENCE)
        assert process.returncode == 3 and "more left out" in output
        assert "".join(lines) in output


def messages_that_wait_through_a_freeze_count():
    options = ("--tries", "1", "--check-valves", "1h", "--check-sensors", "3s")
    with house(2, "3s", *options, stderr=subprocess.PIPE) as (process, main, branches):
        answers = [next_answer(valve) for valve in (main, branches, branches)]
        process.send_signal(signal.SIGSTOP)
        for message in ["noise"] * 200 + answers + ["alive s0"]:
            tell(branches, message)
        time.sleep(3.2)
        process.send_signal(signal.SIGCONT)
        assert "TROUBLE: sensor s1 is silent" in process.stderr.readline()
        process.terminate()
        output, _ = process.communicate(timeout=PATIENCE)
        assert process.returncode == 4 and output.count("TROUBLE") == 1, output


def a_thousand_dead_branches_are_each_reported_once():
    options = ("--check-valves", "100ms", "--check-sensors", "100ms")
    with house(1000, "100ms", *options, stderr=subprocess.DEVNULL) as (process, _, _):
        lines = {process.stdout.readline().split(" ", 1)[1] for _ in range(2001)}
        assert len(lines) == 2001 and all(line.startswith("TROUBLE") for line in lines)
        process.terminate()
        assert "TROUBLE" not in process.stdout.read() and process.wait(PATIENCE) == 4


def a_thousand_puddles_each_print_once_but_hide_no_alarm():
    options = ("--tries", "1", "--quiet-repeats", "1h")
    with house(1000, "3s", *options, stderr=subprocess.PIPE) as (process, main, branches):
        for _ in range(10):
            for n in range(1000):
                tell(branches, f"leak s{n}")
                assert confirm_next(branches) == f"v{n}"
        tell(branches, "leak s0")
        assert next_order(main)[0] == "main"
        process.terminate()
        output, errors = process.communicate(timeout=PATIENCE)
        lines = [line for line in output.splitlines() if line.split()[1].startswith("v")]
        assert len(lines) == 3001 and "v0: ALARM" in lines[-1], lines[3000:]
        assert process.returncode == 1 and errors == lines[-1] + "\n", errors


def no_key_keeps_the_main_from_its_order():
    for key in (signal.SIGTSTP, signal.SIGQUIT, signal.SIGINT):
        with house(1, "500ms", stderr=subprocess.PIPE) as (process, main, branches):
            tell(branches, "leak s0")
            for _ in range(3):
                assert next_order(branches)[0] == "v0"
                process.send_signal(key)
            assert confirm_next(main) == "main"
            if key == signal.SIGTSTP:
                lines = [process.stdout.readline() for _ in range(6)]
                assert "v0: CLOSED the main valve" in lines[-1], lines
                tell(branches, "leak s0")
                assert confirm_next(branches) == "v0"
                process.terminate()
            _, errors = process.communicate(timeout=PATIENCE)
            assert process.returncode == 0 and errors == "", errors


def a_key_held_up_to_the_exit_changes_nothing():
    for key in (signal.SIGTSTP, signal.SIGQUIT):
        with house(1, "5s") as (process, _, _):
            process.send_signal(signal.SIGQUIT)
            give_up = time.monotonic() + PATIENCE
            while process.poll() is None and time.monotonic() < give_up:
                process.send_signal(key)
            assert process.returncode == 0, (key, process.returncode)


def order_once_listening(valve, report):
    """Repeats the report until it gets an order, for a program whose first line can't be read."""
    give_up = time.monotonic() + PATIENCE
    while not select.select([valve], [], [], 0.05)[0]:
        assert time.monotonic() < give_up
        tell(valve, report)
    return next_order(valve)


def a_new_copy_can_start_while_the_last_lines_wait():
    main, branches = write_house(2)
    with program("1s", broken_stream("full pipe"), None, ("--tries", "2")) as first:
        assert order_once_listening(branches, "leak s0")[0] == "v0"
        first.terminate()
        with program("1s", subprocess.DEVNULL, subprocess.DEVNULL) as second:
            assert second.wait(PATIENCE) == 2
        assert next_order(branches)[0] == "v0"
        name, order_id = next_order(main)
        ended = time.monotonic()
        tell(main, f"closed {name} {order_id}")
        time.sleep(0.5)
        with program("5s", subprocess.PIPE, None) as third:
            assert "watching for leaks" in third.stdout.readline()
            tell(branches, "leak s1")
            assert confirm_next(branches) == "v1"
        assert first.wait(PATIENCE) == 3 and time.monotonic() - ended > 4.9


def the_mains_line_outlasts_a_flood_on_standard_output_alone():
    with house(1, "5s", stderr=subprocess.PIPE) as (process, main, branches):
        for _ in range(140):
            for _ in range(100):
                tell(branches, "junk")
            tell(branches, "leak s0")  # Its order shows that the junk has been read.
            confirm_next(branches)
        tell(branches, "leak attic")
        assert confirm_next(main) == "main"
        tell(branches, "leak s0")
        confirm_next(branches)
        process.terminate()
        output, errors = process.communicate(timeout=PATIENCE)
        assert "more left out" in output and "unlisted sensor: CLOSED the main valve" in output
        assert process.returncode == 3 and errors == "", (process.returncode, errors)


a_stop_waits_for_the_main()
a_leak_that_arrives_with_the_stop_is_not_lost()
the_largest_garbled_report_closes_the_main()
a_closed_pipe_does_not_end_it()
alarms_get_out_while_either_stream_works()
a_thousand_closures_can_be_pending()
a_flood_and_unread_output_hold_nothing_up()
an_alarm_waits_for_a_slow_reader()
output_that_is_never_read_is_reported_as_lost()
troubles_go_to_both_streams_and_wait_for_a_slow_reader()
messages_that_wait_through_a_freeze_count()
a_thousand_dead_branches_are_each_reported_once()
a_thousand_puddles_each_print_once_but_hide_no_alarm()
no_key_keeps_the_main_from_its_order()
a_key_held_up_to_the_exit_changes_nothing()
a_new_copy_can_start_while_the_last_lines_wait()
the_mains_line_outlasts_a_flood_on_standard_output_alone()
