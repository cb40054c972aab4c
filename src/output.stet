// Prints from tasks of its own, so that a paused terminal, a full pipe or a reader that has gone
// away never keeps a valve open. Alarms and troubles go to standard error too, in case that has
// happened.

import exec
import io
import net
import tasks

// Past this many waiting lines, routine ones are left out. Anyone can send a flood of messages.
const max_waiting_lines = 10_000

// How long the last lines may wait for a reader, once the work is done.
const exit_grace = 5s

const changed = tasks.Notify.new()

// Whether a line is kept however many are waiting, and whether it's copied to standard error.
pub table LineKind | is_always_kept: Bool | is_copied: Bool {
  routine          | false                | false
  main_closed      | true                 | false
  trouble          | true                 | true  // A trouble has begun or ended.
  alarm            | true                 | true
}

pub shared port Output = Backlog {
  add,
  take_for_stdout,
  take_for_stderr,
  close,
  has_for_stdout,
  has_for_stderr,
  is_closed,
  has_left_out_any,
}

pub type Backlog {
  for_stdout: List<Text> = [],
  for_stderr: List<Text> = [],
  left_out: Size = 0,   // How many lines have been left out, in the whole run.
  announced: Size = 0,  // How many of those a "more left out" line has counted.
  has_ended: Bool = false,
}
  claim every method { @left_out >= old @left_out }

pub fn Backlog.add(edit self, line: Str, kind: LineKind) {
  // No waiting line is lost, and any but a routine one joins them however many there are.
  claim (old @for_stdout).is_prefix_of(@for_stdout)
  claim if kind is :alarm | :trouble | :main_closed {
    @for_stdout == old @for_stdout + ["{line}\n"]
  }

  claim (old @for_stderr).is_prefix_of(@for_stderr)
  claim if kind is :alarm | :trouble { @for_stderr == old @for_stderr + ["{line}\n"] }
  claim if kind is :routine | :main_closed { @for_stderr == old @for_stderr }

  // A line that's left out is never forgotten.
  claim @for_stdout == old @for_stdout + ["{line}\n"] or @left_out > 0

  if kind.is_copied { @for_stderr.push("{line}\n") }
  if kind.is_always_kept or @for_stdout.size < max_waiting_lines {
    @for_stdout.push("{line}\n")
  } else {
    @left_out += 1
  }

  changed.wake_all()
}

fn Backlog.take_for_stdout(edit self) -> Text {
  var text = @for_stdout.join("")
  if @left_out > @announced {
    text.add("({@left_out - @announced} more left out, because the output was read too slowly)\n")
  }

  @for_stdout.clear()
  @announced = @left_out
  text
}

fn Backlog.take_for_stderr(edit self) -> Text { replace(edit @for_stderr, []).join("") }

fn Backlog.close(edit self) {
  @has_ended = true
  changed.wake_all()
}

fn Backlog.has_for_stdout(self) -> Bool { not @for_stdout.is_empty() }

fn Backlog.has_for_stderr(self) -> Bool { not @for_stderr.is_empty() }

fn Backlog.is_closed(self) -> Bool { @has_ended }

fn Backlog.has_left_out_any(self) -> Bool {
  claim result == (@left_out > 0)

  @left_out > 0
}

default Output = Backlog {}

// Prints what's added to Output while `work` runs. Also returns whether standard output got every
// line.
pub fn print_during<R: Owned>(work: fn() -> R) -> (R, Bool) {
  tasks.all(
    () => {
      outcome = work()
      Output.close()
      outcome
    },
    () => tasks.cancel_when(
      () => tasks.all(print_until_closed, copy_until_closed).0,
      () => {
        _ = changed.wait_until(() => Output.is_closed())
        _ = tasks.sleep(exit_grace)
      },
    ),
  )
}

// It goes on after a failure, since a disk that's full now may have room for a later alarm.
fn print_until_closed() -> Bool {
  claim if result {
    io.write_stdout never failed and last Output.has_left_out_any returned false
  }

  var is_complete = true
  while changed.wait_until(() => Output.is_closed() or Output.has_for_stdout()) {
    if not Output.has_for_stdout() { return is_complete and not Output.has_left_out_any() }
    io.write_stdout(Output.take_for_stdout()) catch _ { is_complete = false }
  }

  false
}

// An ordinary write to standard error would block the whole program while nobody reads it. A
// failure is ignored, since standard output and the exit code carry the same news.
fn copy_until_closed() {
  :ok(stream) = Exec.standard_stream(:error) else return
  while changed.wait_until(() => Output.is_closed() or Output.has_for_stderr()) {
    if not Output.has_for_stderr() { return }
    _ = Net.write(stream, Output.take_for_stderr())
  }
}
