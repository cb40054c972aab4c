// The messages that the supervisor and the devices exchange. Each is one line of text, in a UDP
// datagram of its own.

const name_bytes = ascii_set_where(c => c is 'a'..='z' | 'A'..='Z' | '0'..='9' | '-' | '_' | '.')

// An order has to fit in one datagram, with its valve's name.
const max_name_size = 64

// How many bytes of a garbled report are shown.
const max_excerpt_size = 64

// The name of a sensor or a valve. It's one word of a message, and is safe to print.
pub type Name = Text
  where is_name(it), "must be 1 to 64 letters, digits, dots, dashes or underscores"

fn is_name(text: Str) -> Bool {
  1 <= text.size <= max_name_size and text.bytes.all(byte => name_bytes.has(byte))
}

pub type Valve = main | branch(name: Text)

pub fn Valve.named(name: Str) -> Valve {
  if name == "main" { :main } else { :branch(name) }
}

pub Valve is Shown {
  fn text(self) -> Text {
    match self {
      :main => "main"
      :branch(name) => name
    }
  }
}

// An order to close a valve. `run` is drawn at random when the program starts, so that a reply from
// before a restart can't pass for a new one. `number` counts the orders of that run.
pub data Order { valve: Valve, run: u64, number: u64 }

// Asks a valve to answer without moving. Its id is written like an order's, but it's a type of its
// own so that neither can be passed for the other.
pub data Check { valve: Valve, run: u64, number: u64 }

pub type Battery = good | low

// Who reported a leak. A garbled report has no name to go by, so its whole datagram stands for one.
pub type Sensor = named(Name) | garbled(datagram: List<u8>, excerpt: Text)

pub Sensor is Shown {
  fn text(self) -> Text {
    match self {
      :named(name) => name
      :garbled(_, shown) => shown
    }
  }
}

pub type Message = leak(Sensor) | closed(Order) | alive(Name, Battery) | ready(Check)

pub fn Order.message(self) -> Text { "close {@valve} {@id()}\n" }

pub fn Order.id(self) -> Text { format_id(@run, @number) }

pub fn Check.message(self) -> Text { "check {@valve} {format_id(@run, @number)}\n" }

pub spec fn first_word_is_leak(datagram: [u8]) -> Bool {
  any start in 0..datagram.size { has_leak_at(datagram, start) }
}

// The word `leak` starts here, with only white space before it.
spec fn has_leak_at(datagram: [u8], start: Int) -> Bool {
  end = start + 4
  0 <= start
    and end <= datagram.size
    and datagram[..start].all(byte => byte.is_space())
    and datagram[start..end] == "leak"
    and (end == datagram.size or datagram[end].is_space())
}

// The datagram is the word `leak`, then this name, and otherwise only white space.
spec fn is_report_from(datagram: [u8], name: Name) -> Bool {
  any start in 0..datagram.size {
    has_leak_at(datagram, start) and datagram[start + 4..].trim() == name.bytes
  }
}

spec fn is_printable(text: Str) -> Bool {
  every byte in text.bytes { 32 <= byte <= 126 }
}

// Reads a device's message or a garbled leak report, and returns none for anything else.
pub fn parse(datagram: [u8]) -> Message? {
  claim (result is some(:leak(_))) == first_word_is_leak(datagram)

  // A well-formed report goes by its name, and any other by its own bytes.
  claim every name: Name {
    (result == :leak(:named(name))) == is_report_from(datagram, name)
  }

  claim if result is some(:leak(:garbled(bytes, _))) { bytes == datagram }

  // No text that's taken from a datagram holds a control character or a line break.
  claim match result {
    some(:leak(sensor)) => is_printable(sensor.text())
    some(:closed(order)) => is_printable(order.valve.text())
    some(:alive(name, _)) => is_printable(name)
    some(:ready(check)) => is_printable(check.valve.text())
    none => true
  }

  if after_leak(datagram) is some(rest) {
    if rest.utf8() is some(name) and is_name(name) { return :leak(:named(name)) }
    return :leak(:garbled(datagram, excerpt(rest)))
  }

  text = try datagram.utf8()
  match text.words().list()[..] {
    ["closed", valve, id] if is_name(valve) => {
      (run, number) = try parse_id(id)
      :closed(Order { valve: Valve.named(valve), run, number })
    }
    ["ready", valve, id] if is_name(valve) => {
      (run, number) = try parse_id(id)
      :ready(Check { valve: Valve.named(valve), run, number })
    }
    ["alive", name] if is_name(name) => :alive(name, :good)
    ["alive", name, "low"] if is_name(name) => :alive(name, :low)
    else => none
  }
}

fn format_id(run: u64, number: u64) -> Text { "{run}-{number}" }

fn parse_id(id: Str) -> (u64, u64)? {
  (run, some(number)) = id.cut('-') else return none
  (try run.to_u64(), try number.to_u64())
}

// If the first word is `leak`, returns what follows it, without the white space around that.
fn after_leak(datagram: [u8]) -> [u8]? {
  rest = try datagram.trim_start().strip_prefix("leak")
  if rest.first() is some(next) and not next.is_space() { return none }
  rest.trim()
}

fn excerpt(bytes: [u8]) -> Text {
  claim is_printable(result)

  if bytes.is_empty() { return "?" }

  var shown = ""
  for byte in bytes.first_items(max_excerpt_size) {
    shown.push(if byte is ' '..='~' { byte } else { '?' })
  }

  shown
}
