// Prints from tasks of its own, so that a paused terminal, a full pipe or a reader that has gone
// away never keeps a valve open. Urgent lines go to standard error too, in case that has happened.

import exec
import io
import net
import tasks

// Past this many waiting lines, routine ones are left out. Anyone can send a flood of messages.
const max_waiting_lines = 10_000

// How long the last lines may wait for a reader, once the work is done.
const exit_grace = 5s

const changed = tasks.Notify.new()

// A line is urgent if it's an alarm, or says that a trouble has begun or ended. One that says that
// the main has closed is kept as those are, but only for standard output.
pub type Urgency = routine | main_closed | trouble | alarm

pub shared port Output = Backlog {
  add,
  take_text,
  take_urgent,
  close,
  is_empty,
  has_urgent,
  is_closed,
  has_dropped_any,
}

pub type Backlog {
  lines: List<Text> = [],   // for standard output
  urgent: List<Text> = [],  // for standard error
  dropped: Int = 0,         // since the lines were last taken
  has_ever_dropped: Bool = false,
  has_ended: Bool = false,
}
  claim every method { @has_ever_dropped or not old @has_ever_dropped }

pub fn Backlog.add(edit self, line: Str, urgency: Urgency) {
  // No waiting line is lost, and any but a routine one joins them however many there are.
  claim (old @lines).is_prefix_of(@lines)
  claim if urgency is :alarm | :trouble | :main_closed { @lines == old @lines + ["{line}\n"] }
  claim (old @urgent).is_prefix_of(@urgent)
  claim if urgency is :alarm | :trouble { @urgent == old @urgent + ["{line}\n"] }
  claim if urgency is :routine | :main_closed { @urgent == old @urgent }

  // A line that's left out is never forgotten.
  claim @lines == old @lines + ["{line}\n"] or @has_ever_dropped

  if urgency is :alarm | :trouble { @urgent.push("{line}\n") }
  if urgency is not :routine or @lines.size < max_waiting_lines {
    @lines.push("{line}\n")
  } else {
    @dropped += 1
    @has_ever_dropped = true
  }

  changed.wake_all()
}

fn Backlog.take_text(edit self) -> Text {
  var text = @lines.join("")
  if @dropped > 0 {
    text.add("({@dropped} more left out, because the output was read too slowly)\n")
  }

  @lines.clear()
  @dropped = 0
  text
}

fn Backlog.take_urgent(edit self) -> Text { replace(edit @urgent, []).join("") }

fn Backlog.close(edit self) {
  @has_ended = true
  changed.wake_all()
}

fn Backlog.is_empty(self) -> Bool { @lines.is_empty() }

fn Backlog.has_urgent(self) -> Bool { not @urgent.is_empty() }

fn Backlog.is_closed(self) -> Bool { @has_ended }

fn Backlog.has_dropped_any(self) -> Bool {
  claim result == @has_ever_dropped

  @has_ever_dropped
}

default Output = Backlog {}

// Prints what's added to Output while `work` runs. Also returns whether standard output got every
// line.
pub fn print_during<R: Owned>(work: fn() -> R) -> (R, Bool) {
  tasks.all(
    () => {
      outcome = work()
      Output.close()
      outcome
    },
    () => tasks.cancel_when(
      () => tasks.all(print_until_closed, copy_urgent_until_closed).0,
      () => {
        _ = changed.wait_until(() => Output.is_closed())
        _ = tasks.sleep(exit_grace)
      },
    ),
  )
}

// It goes on after a failure, since a disk that's full now may have room for a later alarm.
fn print_until_closed() -> Bool {
  claim if result {
    io.write_stdout never failed and last Output.has_dropped_any returned false
  }

  var is_complete = true
  while changed.wait_until(() => Output.is_closed() or not Output.is_empty()) {
    if Output.is_empty() { return is_complete and not Output.has_dropped_any() }
    io.write_stdout(Output.take_text()) catch _ { is_complete = false }
  }

  false
}

// An ordinary write to standard error would block the whole program while nobody reads it. A
// failure is ignored, since standard output and the exit code carry the same news.
fn copy_urgent_until_closed() {
  :ok(stream) = Exec.standard_stream(:error) else return
  while changed.wait_until(() => Output.is_closed() or Output.has_urgent()) {
    if not Output.has_urgent() { return }
    _ = Net.write(stream, Output.take_urgent())
  }
}
