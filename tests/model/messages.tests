// The model's airline, which writes generated messages as text, and the mail that carries them. An
// order has few cabins, meals and numbers, so that its messages often overlap, repeat and leave
// gaps.
import sim
import ../../src/profile { AmendmentStyle }

// These are in the order of a confirmation. For each part of a leg, two of them differ in nothing
// else, and two would swap if the next part were compared first.
pub const legs: List<Text> = [
  "QX417/31DEC26 LHR-JFK",
  "QX1000/08JAN27 MAN-JFK",
  "QX417/08JAN27 LHR-JFK",
  "QX417/08JAN27 MAN-BOS",
  "QX417/08JAN27 MAN-JFK",
]

// So are these, which isn't alphabetical order.
pub const services: List<Text> = ["DIN", "BRK"]
pub const cabins: List<Text> = ["Y", "J", "CREW"]

// A cabin at a service on a leg, by their positions in the lists above.
pub data Place { leg: Int, service: Int, cabin: Int }
  where 0 <= leg < 5 and 0 <= service < 2 and 0 <= cabin < 3

pub type Small = Int where 0 <= it <= 6
pub type Sign = bare | equals | plus | minus
pub data Count { sign: Sign, meals: Small }

// A line that says nothing isn't sent. Otherwise `is_new` puts its leg above it, marked NEW.
pub data Line { figure: Count?, kosher: Count?, vegetarian: Count?, is_only: Bool, is_new: Bool }

pub const zero_line = Line {
  figure: Count { sign: :plus, meals: 0 },
  kosher: none,
  vegetarian: none,
  is_only: false,
  is_new: false,
}

// What a message says about each of the order's places.
pub type Message = [Line?; 4]

pub type LegMark = full | cancel | cancel_new
pub data Marks { legs: [LegMark?; 5] = [none; 5], is_whole_order: Bool = false }

pub type Kind = order | amendment

// One copy of a message.
pub data Telex { kind: Kind, message: Message, marks: Marks }

// Repairs a generated message so that it can be read. A cancelled leg has no meals, a FULL one has
// meals and no changes, a bare change has no = or ONLY beside it, and an airline with nothing to
// say sends +0, or orders 0.
pub fn Telex.sendable(self, places: [Place], style: AmendmentStyle) -> Telex {
  var telex = self
  if @message[..places.size].all(line => says_nothing(line)) { telex.message[0] = zero_line }

  for at, place in places {
    if telex.says_cancel(place.leg) { telex.message[at] = none }
    if telex.is_full(place.leg) and edit telex.message[at] is some(line) {
      line.figure = without_change(line.figure)
      line.kosher = without_change(line.kosher)
      line.vegetarian = without_change(line.vegetarian)
    } else if style is :changes and edit telex.message[at] is some(line) and line.restates() {
      line.figure = with_sign(line.figure)
      line.kosher = with_sign(line.kosher)
      line.vegetarian = with_sign(line.vegetarian)
    }
  }

  for leg, mark in @marks.legs {
    if mark is some(:full) and not telex.gives_meals(places, leg) { telex.marks.legs[leg] = none }
  }

  telex
}

fn without_change(given: Count?) -> Count? {
  count = try given
  if count.sign is :plus | :minus { Count { ..count, sign: :bare } } else { count }
}

fn Line.restates(self) -> Bool {
  @is_only or [@figure, @kosher, @vegetarian].any(count => count?.sign is some(:equals))
}

fn with_sign(given: Count?) -> Count? {
  count = try given
  if count.sign is :bare { Count { ..count, sign: :plus } } else { count }
}

pub fn Place.name(self) -> Text { "{services[@service]} {cabins[@cabin]}" }

fn count_text(code: Str, given: Count?, kind: Kind) -> Text {
  count = given else return ""
  sign = match count.sign {
    _ if kind is :order => ""
    :bare => ""
    :equals => "="
    :plus => "+"
    :minus => "-"
  }

  " {code} {sign}{count.meals}"
}

fn line_text(given: Line?, kind: Kind) -> Text {
  line = given else return ""
  count_text("", line.figure, kind)
    + count_text("KSML", line.kosher, kind)
    + count_text("VGML", line.vegetarian, kind)
    + if line.is_only { " ONLY" } else { "" }
}

pub fn says_nothing(line: Line?) -> Bool { line_text(line, :amendment).is_empty() }

// Each call may put the lines in another order, and may come back to a leg that it has left. Then
// FULL is on any one of that leg's lines.
pub fn Telex.text(self, heading: Str, places: [Place]) -> Text {
  var blocks = List<(Int, Text, Text)>(), left = List.filled_by(places.size, at => at)
  while not left.is_empty() {
    at = left.remove(Sim.below(left.size))
    counts = line_text(@message[at], @kind)
    if counts.is_empty() { continue }
    mark = if @message[at]?.is_new == true { " NEW" } else { "" }
    if blocks.last()?.0 != places[at].leg or mark != "" { blocks.push((places[at].leg, mark, "")) }
    blocks[blocks.size - 1].2.add("{places[at].name()}{counts}\n")
  }

  for leg, given in @marks.legs {
    mark = given else continue
    if mark is :full {
      own = List.filled_by(blocks.size, at => at).filter(at => blocks[at].0 == leg)
      blocks[sim.one_of(own)].1.add(" FULL")
    } else {
      words = if mark is :cancel { " CANCEL" } else { sim.one_of([" CANCEL NEW", " NEW CANCEL"]) }
      blocks.insert(Sim.below(blocks.size + 1), (leg, words, ""))
    }
  }

  body = blocks.map(((leg, marks, meals)) => "{legs[leg]}{marks}\n{meals}").join("")
  "{heading}{if @marks.is_whole_order { " FULL" } else { "" }}\n{body}END"
}

pub fn Telex.new_legs(self, places: [Place]) -> Set<Int> {
  var marked = Set<Int>()
  for at, place in places {
    if @message[at]?.is_new == true and not says_nothing(@message[at]) { marked.add(place.leg) }
  }

  for leg, mark in @marks.legs {
    if mark is some(:cancel_new) { marked.add(leg) }
  }

  marked
}

pub fn Telex.gives_meals(self, places: [Place], leg: Int) -> Bool {
  for at, place in places {
    if place.leg == leg and not says_nothing(@message[at]) { return true }
  }

  false
}

pub fn Telex.says_cancel(self, leg: Int) -> Bool { @marks.legs[leg] is some(:cancel | :cancel_new) }

pub fn Telex.cancels(self, places: [Place], leg: Int) -> Bool {
  @says_cancel(leg) or (@marks.is_whole_order and not @gives_meals(places, leg))
}

pub fn Telex.is_full(self, leg: Int) -> Bool {
  @marks.is_whole_order or @marks.legs[leg] is some(:full)
}

// What becomes of an amendment on its way. A garbled copy arrives beside the true one, with another
// line for the first place, and a remarked copy does so with other marks.
pub type Fate = arrives | arrives_twice | lost | garbled_copy(Line?) | remarked_copy(Marks)
pub data Sent { message: Message, marks: Marks?, fate: Fate }

// The copies that arrive.
pub fn Sent.copies(self, places: [Place], style: AmendmentStyle) -> List<Telex> {
  telex = Telex { kind: :amendment, message: @message, marks: @marks else Marks {} }
  drawn: List<Telex> = match @fate {
    :arrives => [telex]
    :arrives_twice => [telex, telex]
    :lost => []
    :garbled_copy(line) => [
      telex,
      Telex { ..telex, message: [line, @message[1], @message[2], @message[3]] },
    ]
    :remarked_copy(marks) => [telex, Telex { ..telex, marks }]
  }

  drawn.map(each => each.sendable(places, style))
}

// The messages that arrive, in a random order.
pub fn deliver(places: [Place], sent: [Sent], style: AmendmentStyle) -> List<Text> {
  var mailbox = List<Text>()
  for at, amendment in sent {
    for nth, telex in amendment.copies(places, style) {
      text = telex.text("AMD A7 {at + 1}", places)
      mailbox.insert(Sim.below(mailbox.size + 1), if nth == 0 { text } else { text.lower_ascii() })
    }
  }

  mailbox
}
