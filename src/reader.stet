// Reads an order or an amendment. README.md and NOTES.md describe the format. A message is read in
// full or refused, since a line that was skipped would be meals that nobody makes.
import ./counts { Entry }
import ./inbox { Amendment, AmendmentNumber, Mark }
import ./profile { Profile, spelling_in }
import ./refusals { Problem, Refusal }
import ./slots { Cabin, Instructions, Leg, Slot }
import ./tally { Instruction }
import ./words

// A message's first line. An order has no amendment number.
pub data Heading { reference: Text, amendment: AmendmentNumber? }

pub data Order { reference: Text, instructions: Instructions }

// What's between a message's heading and its END.
type Body { instructions: Instructions, new_legs: Set<Leg>, marks: Map<Leg, Mark> }

// What a message's legs are marked with, on any of their lines.
type LegMarks { new_legs: Set<Leg> = Set(), marks: Map<Leg, Mark> = Map() }

type LegLine { leg: Leg, is_new: Bool, mark: Mark? }

// What the heading says that a message is. A whole order is an amendment whose heading has FULL.
type MessageKind = order | amendment | whole_order

// A leg with the marks that any of its lines give it, and the kind of message that it's in.
type LegContext { leg: Leg, is_new: Bool, mark: Mark?, kind: MessageKind }

// Where counts are given afresh, there's nothing to change.
fn LegContext.problem_with_a_change(self) -> Problem? {
  if @kind is :order { return :change_in_order }
  if @kind is :whole_order or @mark is some(:full) { :change_in_full } else { none }
}

fn LegContext.has_bare_changes(self, profile: Profile) -> Bool {
  profile.amendment_style is :changes and @problem_with_a_change() is none
}

// What a message has said about meals so far.
type Meals {
  instructions: Instructions = Map(),
  // The first on each line that has any, from the top.
  bare_changes: List<BareChange> = [],
}

// It has its cabin's position in the instructions, since copying the cabin would be slow.
type BareChange { position: Int, refusal: Refusal }

// A line that isn't blank.
type Line { number: Int, first: Str, rest: List<Str> }

fn Line.refusal(self, problem: Problem, word: Str = "") -> Refusal {
  Refusal { problem, line: @number, word }
}

// Every slot is on a leg, so it's enough that there is one.
spec fn names_a_leg(instructions: Instructions) -> Bool { instructions.size > 0 }

pub fn read_heading(message: Str) -> Heading {
  upper = message.upper_ascii()
  lines = lines_of(upper)
  (heading, _) = heading_of(lines[0])

  // AMD A7 12 could have been cut to AMD A7 1. Where a whole message is read, its END shows that it
  // wasn't, but here only the line's own end can.
  if message.count("\n") < lines[0].number { fail lines[0].refusal(:cut_heading) }
  heading
}

pub fn read_order(profile: Profile, message: Str) -> Order {
  claim if succeeds { names_a_leg(result.instructions) }

  upper = message.upper_ascii()
  lines = lines_of(upper)
  (heading, kind) = heading_of(lines[0])
  if kind is not :order { fail lines[0].refusal(:not_an_order, lines[0].first) }

  // NEW adds nothing here, since each leg that the order lists is ordered.
  body = read_body(profile, lines, kind)
  Order { reference: heading.reference, instructions: body.instructions }
}

pub fn read_amendment(profile: Profile, reference: Str, message: Str) -> Amendment {
  claim if succeeds { names_a_leg(result.instructions) or result.marks.size > 0 }

  upper = message.upper_ascii()
  lines = lines_of(upper)
  (heading, kind) = heading_of(lines[0])
  number = heading.amendment else fail lines[0].refusal(:not_an_amendment, lines[0].first)
  if heading.reference != reference { fail lines[0].refusal(:other_order, heading.reference) }
  Body { instructions, new_legs, marks } = read_body(profile, lines, kind)
  Amendment { number, instructions, new_legs, marks, is_whole_order: kind is :whole_order }
}

fn lines_of(message: Str) -> List<Line> {
  claim if succeeds { result.size > 0 }

  var lines = List<Line>()
  for index, text in message.lines() {
    var rest = text.words().list()
    if rest.is_empty() { continue }
    first = rest.remove(0)
    lines.push(Line { number: index + 1, first, rest })
  }

  if lines.is_empty() { fail Refusal { problem: :no_heading, line: 1, word: "" } }
  lines
}

fn heading_of(line: Line) -> (Heading, MessageKind) {
  (kind, amendment): (MessageKind, AmendmentNumber?) = match (line.first, line.rest[..]) {
    ("ORDER", [_]) => (:order, none)
    ("ORDER", [_, "FULL"]) => fail line.refusal(:mark_in_order, "FULL")
    ("AMD", [_, digits]) => (:amendment, read_amendment_number(line, digits))
    ("AMD", [_, digits, "FULL"]) => (:whole_order, read_amendment_number(line, digits))
    else => fail line.refusal(:no_heading, line.first)
  }

  reference = line.rest[0]
  if not words.is_reference(reference) { fail line.refusal(:no_heading, reference) }
  (Heading { reference, amendment }, kind)
}

fn read_amendment_number(line: Line, digits: Str) -> AmendmentNumber {
  number = words.read_number(digits) else fail line.refusal(:no_heading, digits)
  AmendmentNumber.of(number) else fail line.refusal(:no_heading, digits)
}

// Reads the lines from after the heading to END. Only one fault is reported: any that's about END,
// then the first from the top, and last a bare change that may be meant as a replacement.
fn read_body(profile: Profile, lines: [Line], kind: MessageKind) -> Body {
  require lines.size > 0

  body = lines[1..find_end(lines)]
  leg_marks = if kind is :order { LegMarks {} } else { find_marks(profile, body) }
  var meals = Meals {}, current: LegContext? = none
  for at, line in body {
    if is_leg_line(profile, line) {
      context = begin_leg(profile, line, kind, leg_marks)
      if context.mark != Mark.cancel { check_meals_follow(profile, line, body.get(at + 1)) }
      current = context
    } else {
      meals.read_line(profile, line, current)
    }
  }

  meals.check_bare_changes()
  Body { instructions: meals.instructions, new_legs: leg_marks.new_legs, marks: leg_marks.marks }
}

fn find_end(lines: [Line]) -> Int {
  require lines.size > 0

  end = lines.find_where(line => line.first == "END" and line.rest.is_empty())
    else fail lines[lines.size - 1].refusal(:no_end)
  if lines.get(end + 1) is some(extra) { fail extra.refusal(:after_end, extra.first) }

  // An empty message may be meant to cancel everything, or may have lost its body.
  if end == 1 { fail lines[end].refusal(:empty_message) }
  end
}

// A service's code may have a / too, as B/F does.
fn is_leg_line(profile: Profile, line: Line) -> Bool {
  line.first.has('/') and spelling_in(profile.services, line.first) is none
}

// A mark covers all of a leg's lines, even those above it, so the marks are found before any meals
// are read. A leg that has both FULL and CANCEL gets the first.
fn find_marks(profile: Profile, lines: [Line]) -> LegMarks {
  var new_legs = Set<Leg>(), marks = Map<Leg, Mark>()
  for line in lines {
    // Any marks come after the route.
    if not line.first.has('/') or line.rest.size < 2 { continue }

    // read_body refuses a bad line in its turn, so that the first fault is the one that's reported.
    named = read_leg(profile, line) catch _ { continue }
    if named.is_new { new_legs.add(named.leg) }
    if named.mark is some(mark) and not marks.has(named.leg) { marks[named.leg] = mark }
  }

  LegMarks { new_legs, marks }
}

fn begin_leg(profile: Profile, line: Line, kind: MessageKind, leg_marks: LegMarks) -> LegContext {
  named = read_leg(profile, line)
  mark = leg_marks.marks.get(named.leg)
  if named.mark is some(given) {
    if kind is :order { fail line.refusal(:mark_in_order, given.word) }
    if mark != given { fail line.refusal(:full_and_cancel, given.word) }
  }

  is_new = leg_marks.new_legs.has(named.leg)
  LegContext { leg: named.leg, is_new, mark, kind }
}

// A leg with no meals may be meant as cancelled, or as sharing the next leg's meals.
fn check_meals_follow(profile: Profile, line: Line, next: Line?) {
  if next is some(below) {
    if not is_leg_line(profile, below) { return }

    // If it can't be read as a leg, it may be the meals, so its own fault is reported.
    _ = read_leg(profile, below)
  }

  fail line.refusal(:no_meals, line.first)
}

fn read_mark(word: Str) -> Mark? { Mark.all.first_where(mark => mark.word == word) }

fn read_leg(profile: Profile, line: Line) -> LegLine {
  (flight, date_word) = line.first.cut('/')
  airline = profile.airline.upper_ascii()
  digits = flight.strip_prefix(airline) else fail line.refusal(:other_airline, flight)
  number = words.read_flight_number(digits) else fail line.refusal(:bad_leg, line.first)
  date = words.read_date(date_word else "") else fail line.refusal(:bad_leg, line.first)
  route = line.rest.first() else fail line.refusal(:bad_leg)

  var is_new = false, mark: Mark? = none
  for word in line.rest[1..] {
    if word == "NEW" and not is_new {
      is_new = true
    } else if read_mark(word) is some(found) and mark != found {
      if mark is not none { fail line.refusal(:full_and_cancel, word) }
      mark = found
    } else {
      fail line.refusal(:bad_leg, word)
    }
  }

  (origin, destination) = words.read_route(route) else fail line.refusal(:bad_leg, route)
  LegLine { leg: Leg { date, flight: airline + number, origin, destination }, is_new, mark }
}

// `current` is the leg above the line, if there is one.
fn Meals.read_line(edit self, profile: Profile, line: Line, current: LegContext?) {
  service =
    spelling_in(profile.services, line.first) else fail line.refusal(:unknown_service, line.first)
  context = current else fail line.refusal(:no_leg, line.first)
  if context.mark is some(:cancel) { fail line.refusal(:cancelled_meals, line.first) }
  slot = Slot { leg: context.leg, service, cabin: read_cabin(profile, line) }
  position = @instructions.position_or_insert(slot, Instruction {})
  bare_change = read_counts(profile, line, context, edit @instructions.value_at(position))
  if bare_change is some(word) {
    @bare_changes.push(BareChange { position, refusal: line.refusal(:bare_number, word) })
  }
}

// A bare change may be meant as a replacement if its cabin has one, even further down. This waits
// until every line has been read, since a damaged one may have held the leg's FULL.
fn Meals.check_bare_changes(self) {
  for change in @bare_changes {
    if @instructions.value_at(change.position).replaces_a_count() { fail change.refusal }
  }
}

fn read_cabin(profile: Profile, line: Line) -> Cabin {
  word = line.rest.first() else fail line.refusal(:unknown_cabin)
  if word == "CREW" { return :crew }
  code = spelling_in(profile.cabins, word) else fail line.refusal(:unknown_cabin, word)
  :passengers(code)
}

// Reads what follows the cabin, and returns the first bare change. A cabin may go on over several
// lines, but a count that's given twice could mean either a sum or a correction.
fn read_counts(
  profile: Profile,
  line: Line,
  context: LegContext,
  edit instruction: Instruction,
) -> Str? {
  if line.rest.size < 2 { fail line.refusal(:bad_count) }

  var at = 1, bare_change: Str? = none
  while line.rest.get(at) is some(word) {
    if word == "ONLY" {
      instruction.lists_every_special = true
    } else if spelling_in(profile.specials, word) is some(code) {
      if instruction.specials.has(code) { fail line.refusal(:repeated_count, word) }
      at += 1
      count = line.rest.get(at) else ""
      instruction.specials[code] = read_entry(profile, line, context, count, edit bare_change)
    } else if word.bytes.first() is some('A'..='Z') {
      fail line.refusal(:unknown_special, word)
    } else {
      // Anywhere else, a number would be a special meal's count whose code was lost.
      if at != 1 { fail line.refusal(:unknown_special, word) }
      if instruction.figure is not none { fail line.refusal(:repeated_count, word) }
      instruction.figure = read_entry(profile, line, context, word, edit bare_change)
    }

    at += 1
  }

  bare_change
}

// If the word is its line's first bare change, it's left in `bare_change`.
fn read_entry(
  profile: Profile,
  line: Line,
  context: LegContext,
  word: Str,
  edit bare_change: Str?,
) -> Entry {
  from word

  count = words.read_count(word) else fail line.refusal(:bad_count, word)
  match count {
    :bare(meals) if context.has_bare_changes(profile) => {
      if bare_change is none { bare_change = word }
      if context.is_new and meals > 0 { :start(meals) } else { :add(meals) }
    }
    :bare(meals) | :signed(:replace(meals)) => :replace(meals)
    :signed(change) => {
      if context.problem_with_a_change() is some(problem) { fail line.refusal(problem, word) }
      change
    }
  }
}
