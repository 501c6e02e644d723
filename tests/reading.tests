// The proofs begin once a message has been read. These tests are about that reading: whatever a
// message says is read, in any layout, and no word of it is passed over.
import sim
import time
import ../src/counts { Entry }
import ../src/inbox { Amendment, AmendmentNumber }
import ../src/reader { Heading, read_amendment, read_heading }
import ../src/refusals { Refusal }
import ../src/samples { airline }
import ../src/slots { Cabin, Instructions, Leg, Slot }
import ../src/tally { Instruction }
import ./helpers { Letter }

type DayOfCentury = Int where 0 <= it < 36_525
type Trip { day: DayOfCentury, number: u16, suffix: Letter?, route: [Letter; 6] }

table Service | code: Str {
  dinner      | "DIN"
  breakfast   | "BRK"
}

type Eaters = first | economy | crew

// This airline's bare numbers are replacements, so it has no way to write the other entry.
type Given = Entry where it is not :start(_)
type Said = figure(Given) | kosher(Given) | vegetarian(Given) | only
type Item { is_return: Bool, is_new: Bool, service: Service, eaters: Eaters, said: Said }

fn Trip.leg(self) -> Leg {
  date = time.Date.of(2000, 1, 1)?.plus_days(@day) else panic("it's in the century")
  letters = @route.map(letter => "{Char(letter)}")
  suffix = if @suffix is some(letter) { "{Char(letter)}" } else { "" }
  Leg {
    date,
    flight: "QX{@number}{suffix}",
    origin: letters[..3].join(""),
    destination: letters[3..].join(""),
  }
}

fn zeros() -> Text { "0".repeat(Sim.below(2)) }

fn leg_line(leg: Leg) -> Text {
  month = "JANFEBMARAPRMAYJUNJULAUGSEPOCTNOVDEC"[3 * leg.date.month - 3..3 * leg.date.month]
  date = "{leg.date.day.zero_pad(1 + Sim.below(2))}{month}{(leg.date.year - 2000).zero_pad(2)}"
  "QX{zeros()}{leg.flight[2..]}/{date} {leg.origin}-{leg.destination}"
}

fn entry_text(entry: Given) -> Text {
  match entry {
    :replace(meals) => "{"=".repeat(Sim.below(2))}{zeros()}{meals}"
    :add(meals) => "+{zeros()}{meals}"
    :subtract(meals) => "-{zeros()}{meals}"
    :start(_) => panic("Given leaves it out")
  }
}

fn Said.text(self) -> Text {
  match self {
    :figure(entry) => entry_text(entry)
    :kosher(entry) => "KSML {entry_text(entry)}"
    :vegetarian(entry) => "VGML {entry_text(entry)}"
    :only => "ONLY"
  }
}

// Returns false if the message has already given this count.
fn Said.add_to(self, edit instruction: Instruction) -> Bool {
  match self {
    :figure(entry) => replace(edit instruction.figure, plain(entry)) is none
    :kosher(entry) => instruction.specials.put("KSML", plain(entry)) is none
    :vegetarian(entry) => instruction.specials.put("VGML", plain(entry)) is none
    :only => {
      instruction.lists_every_special = true
      true
    }
  }
}

fn plain(entry: Entry) -> Entry {
  if entry is :subtract(0) { :add(0) } else { entry }
}

test "an amendment is read as it was meant, in any layout, unless it gives a count twice" (
  number: AmendmentNumber,
  outward: Trip,
  homeward: Trip,
  items: List<Item>,
) {
  var text = "AMD A7 {zeros()}{number}", instructions = Instructions(), previous: Slot? = none
  var new_legs = Set<Leg>()
  for item in items {
    leg = if item.is_return { homeward.leg() } else { outward.leg() }
    service = item.service.code
    (cabin, code): (Cabin, Str) = match item.eaters {
      :first => (:passengers("F"), "F")
      :economy => (:passengers("Y"), "Y")
      :crew => (:crew, "CREW")
    }

    slot = Slot { leg, service, cabin }
    if item.is_new or previous != slot or item.said is :figure(_) or Sim.below(3) == 2 {
      if item.is_new or previous?.leg != leg or Sim.below(3) == 2 { text.add("\n{leg_line(leg)}") }
      if item.is_new {
        text.add(" NEW")
        new_legs.add(leg)
      }

      text.add("{"\n".repeat(1 + Sim.below(2))}{service} {code}")
    }

    previous = slot
    text.add(" {item.said.text()}")
    message = "{if Sim.below(2) == 0 { text } else { text.lower_ascii() }}\nEND"
    if not item.said.add_to(edit instructions.get_or_insert(slot, Instruction {})) {
      expect read_amendment(airline(), "A7", message) fails Refusal(refusal)
        and refusal.problem is :repeated_count
        and refusal.line == text.lines().size
      return
    }

    expect read_amendment(airline(), "A7", message) == Amendment { number, instructions, new_legs }
  }
}

type AnyLine = outward | homeward | meals(Service, Said)

// The line as it's sent, and one like it that's about a leg or a cabin that no other line is.
fn AnyLine.texts(self) -> (Text, Text) {
  match self {
    :outward => ("QX417/08JAN27 LHR-JFK", "QX417/09JAN27 LHR-JFK")
    :homeward => ("QX418/08JAN27 JFK-LHR", "QX418/09JAN27 JFK-LHR")
    :meals(service, said) => ("{service.code} Y {said.text()}", "{service.code} J {said.text()}")
  }
}

fn read_lines(lines: [Text]) -> Amendment {
  read_amendment(airline(), "A7", "AMD A7 1\n{lines.join("\n")}\nEND")
}

// These lines come in any order, even one that makes no sense. If a line could be about something
// else and the message be read just the same, then the reader has passed over it.
test "a message is refused unless each of its lines counts" (drawn: [AnyLine; 8]) {
  texts = drawn.map(line => line.texts())
  for start in 0..texts.size {
    for end in start + 1..=texts.size {
      lines = texts[start..end].map(((sent, _)) => sent)
      whole = read_lines(lines) catch _ { continue }
      for at, (_, other) in texts[start..end] {
        var altered = copy lines
        altered[at] = other
        expect read_lines(altered) != whole
      }
    }
  }
}

fn blanks() -> Text { sim.one_of(["", " ", "\t", "\r"]) }

test "a message that's cut anywhere gives its true heading, or none until that line has ended" (
  order_number: u16,
  amendment: AmendmentNumber?,
  is_whole_order: Bool,
) {
  reference = "A{order_number}"
  mark = if is_whole_order { " FULL" } else { "" }
  words = if amendment is some(number) {
    "AMD {reference} {number}{mark}"
  } else {
    "ORDER {reference}"
  }

  top = "{"{blanks()}\n".repeat(Sim.below(3))}{words}{blanks()}\n"
  message = "{top}QX417/08JAN27 LHR-JFK\nDIN Y 5\nEND"
  for size in 0..=message.size {
    if size < top.size {
      expect read_heading(message[..size]) fails Refusal { .. }
    } else {
      expect read_heading(message[..size]) == Heading { reference, amendment }
    }
  }
}

// It has each kind of word, and no leading zeros.
const sample = """
  AMD A7 12
  QX417A/18JAN27 LHR-JFK
  DIN Y 210 VGML +9 ONLY KSML -1

  QX418/19JAN27 JFK-LHR NEW
  BRK CREW =13
  QX419/20JAN27 LHR-BOS FULL
  DIN J 40
  QX420/21JAN27 BOS-LHR CANCEL
  END
  """

fn line_at(at: Size) -> Int { sample[..at].count("\n") + 1 }

fn is_edge_of_word(at: Size) -> Bool {
  is_blank = [at - 1, at].map(side => sample.get(side)?.is_space() else true)
  is_blank[0] != is_blank[1]
}

test "a stray character anywhere is refused, on the line where it is" {
  (at, stray) = (each(0..=sample.size), each("#", "?", ",", "é", "\u{0}"))
  damaged = "{sample[..at]}{stray}{sample[at..]}"
  expect read_amendment(airline(), "A7", damaged) fails Refusal(refusal)
    and refusal.line == line_at(at)
}

test "a stray word, or a letter added to a word, is refused" {
  stray = each("X", " X ", " 7 ")
  for at in 0..=sample.size {
    if not is_edge_of_word(at) { continue }
    damaged = "{sample[..at]}{stray}{sample[at..]}"
    expect read_amendment(airline(), "A7", damaged) fails Refusal { .. }
  }
}

test "a message that has lost a character isn't read as the same message" {
  whole = read_amendment(airline(), "A7", sample)
  for at, byte in sample.bytes {
    // Neither a blank line nor = means anything to an airline that sends replacements.
    if byte is '\n' | '=' { continue }
    read = read_amendment(airline(), "A7", "{sample[..at]}{sample[at + 1..]}") catch _ { continue }
    expect read != whole
  }
}
