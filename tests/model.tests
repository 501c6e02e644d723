// Writes generated orders as text, and compares the whole of each confirmation with a plain
// model's. An order has few cabins, meals and numbers, so that its messages often overlap, repeat
// and leave gaps.
import sim
import ../mealorders { confirm, write_confirmation }
import ../src/profile { AmendmentStyle, Profile }
import ../src/samples { airline }
import ../src/trays { SpecialRule }

// These are in the order of a confirmation. For each part of a leg, two of them differ in nothing
// else, and two would swap if the next part were compared first.
const legs: List<Text> = [
  "QX417/31DEC26 LHR-JFK",
  "QX1000/08JAN27 MAN-JFK",
  "QX417/08JAN27 LHR-JFK",
  "QX417/08JAN27 MAN-BOS",
  "QX417/08JAN27 MAN-JFK",
]

// So are these, which isn't alphabetical order.
const services: List<Text> = ["DIN", "BRK"]
const cabins: List<Text> = ["Y", "J", "CREW"]

// A cabin at a service on a leg, by their positions in the lists above.
type Place { leg: Int, service: Int, cabin: Int }
  where 0 <= leg < 5 and 0 <= service < 2 and 0 <= cabin < 3

type Small = Int where 0 <= it <= 6
type Sign = bare | equals | plus | minus
type Count { sign: Sign, meals: Small }

// A line that says nothing isn't sent. Otherwise `is_new` puts its leg above it, marked NEW.
type Line { figure: Count?, kosher: Count?, vegetarian: Count?, is_only: Bool, is_new: Bool }

// What a message says about each of the order's places.
type Message = [Line?; 4]

// What becomes of an amendment on its way. A garbled copy arrives beside the true one, with another
// line for the first place.
type Fate = arrives | arrives_twice | lost | garbled_copy(Line?)
type Sent { message: Message, fate: Fate }

fn Place.name(self) -> Text { "{services[@service]} {cabins[@cabin]}" }

fn count_text(code: Str, given: Count?, is_order: Bool) -> Text {
  count = given else return ""
  sign = match count.sign {
    _ if is_order => ""
    :bare => ""
    :equals => "="
    :plus => "+"
    :minus => "-"
  }

  " {code} {sign}{count.meals}"
}

fn line_text(given: Line?, is_order: Bool) -> Text {
  line = given else return ""
  count_text("", line.figure, is_order)
    + count_text("KSML", line.kosher, is_order)
    + count_text("VGML", line.vegetarian, is_order)
    + if line.is_only { " ONLY" } else { "" }
}

// Each call may put the lines in another order, and may come back to a leg that it has left.
fn message_text(heading: Str, places: [Place], message: Message) -> Text {
  var text = "{heading}\n", leg = -1, left = List.filled_by(places.size, at => at)
  while not left.is_empty() {
    at = left.remove(Sim.below(left.size))
    counts = line_text(message[at], heading.starts_with("ORDER"))
    if counts.is_empty() { continue }
    mark = if message[at]?.is_new == true { " NEW" } else { "" }
    if places[at].leg != leg or mark != "" { text.add("{legs[places[at].leg]}{mark}\n") }
    leg = places[at].leg
    text.add("{places[at].name()}{counts}\n")
  }

  text + "END"
}

fn marked_legs(places: [Place], message: Message) -> Set<Int> {
  var marked = Set<Int>()
  for at, place in places {
    if message[at]?.is_new == true and line_text(message[at], false) != "" { marked.add(place.leg) }
  }

  marked
}

fn garbled(message: Message, first_line: Line?) -> Message {
  [first_line, message[1], message[2], message[3]]
}

type Meaning = nothing | becomes(Int) | moves_by(Int)

fn meaning(given: Count?, is_order: Bool, style: AmendmentStyle) -> Meaning {
  count = given else return :nothing
  match count.sign {
    _ if is_order => :becomes(count.meals)
    :bare if style is :replacements => :becomes(count.meals)
    :equals => :becomes(count.meals)
    :bare | :plus => :moves_by(count.meals)
    :minus => :moves_by(-count.meals)
  }
}

// What a line says of the figure, the kosher, vegetarian and other special meals, and ONLY.
fn read(given: Line?, is_order: Bool, style: AmendmentStyle) -> (List<Meaning>, Bool) {
  counts: List<Count?> = [given?.figure, given?.kosher, given?.vegetarian, none]
  (counts.map(count => meaning(count, is_order, style)), given?.is_only else false)
}

type State = known(Int) | lost | below_zero

// A count is named once a message has given it, and a held cabin lists it until ONLY leaves it out.
type Meal { state: State = :known(0), is_named: Bool = false, is_listed: Bool = false }

// Its meals are in the order that `read` gives.
type Cabin { meals: List<Meal> = List.filled(4, Meal {}), is_mentioned: Bool = false }

fn Cabin.receive(edit self, given: Line?, is_order: Bool, style: AmendmentStyle) {
  (meanings, is_only) = read(given, is_order, style)
  if is_only or meanings.any(each => each is not :nothing) { @is_mentioned = true }
  for at, said in meanings {
    edit meal = @meals[at]
    if said is not :nothing { meal = Meal { ..meal, is_named: true, is_listed: true } }
    match said {
      :becomes(meals) => meal.state = :known(meals)
      :moves_by(change) => if meal.state is :known(had) {
        meal.state = if had + change < 0 { :below_zero } else { :known(had + change) }
      }
      :nothing => if is_only and at > 0 {
        meal = Meal { ..meal, state: :known(0), is_listed: false }
      }
    }
  }
}

fn Cabin.lose_an_amendment(edit self) {
  for edit meal in @meals {
    meal = Meal { ..meal, state: :lost, is_listed: meal.is_named }
  }
}

fn Cabin.text(self, rule: SpecialRule, is_leg_ordered: Bool) -> Text {
  states = @meals.map(meal => meal.state)
  if states.has(:lost) { return @held_text("MISSING AMENDMENT", rule) }
  if not is_leg_ordered { return @held_text("LEG NOT ORDERED", rule) }
  [:known(figure), :known(kosher), :known(vegetarian), _] =
    states else return @held_text("BELOW ZERO", rule)
  total = if rule is :included { figure } else { figure + kosher + vegetarian }
  if total < kosher + vegetarian { return @held_text("TOO MANY SPECIALS", rule) }

  var text = "TOTAL {total} ORDINARY {total - kosher - vegetarian}"
  if kosher > 0 { text.add(" KSML {kosher}") }
  if vegetarian > 0 { text.add(" VGML {vegetarian}") }
  text
}

fn Cabin.held_text(self, reason: Str, rule: SpecialRule) -> Text {
  shown = @meals.map(meal => if meal.state is :known(meals) { "{meals}" } else { "?" })
  var text = "HELD ({reason}) {if rule is :included { "TOTAL" } else { "ORDINARY" }} {shown[0]}"
  if @meals[1].is_listed { text.add(" KSML {shown[1]}") }
  if @meals[2].is_listed { text.add(" VGML {shown[2]}") }
  if @meals[3].state is :lost { text.add(" OTHERS ?") }
  text
}

type Model {
  places: List<Place>,
  cabins: List<Cabin>,
  ordered_legs: Set<Int> = Set(),
  through: Int = 0,
  missing: List<Int> = [],
  disputed: List<Int> = [],
}

fn Model.new(places: [Place], order: Message) -> Model {
  var model = Model { places, cabins: List.filled(places.size, Cabin {}) }
  for at, place in places {
    model.cabins[at].receive(order[at], true, :replacements)
    if model.cabins[at].is_mentioned { model.ordered_legs.add(place.leg) }
  }

  model
}

fn Model.amend(edit self, sent: Sent, style: AmendmentStyle) {
  @through += 1
  if sent.fate is :lost {
    @missing.push(@through)
  } else {
    for at in 0..@places.size { @cabins[at].receive(sent.message[at], false, style) }
  }

  marked = marked_legs(@places, sent.message)
  if sent.fate is :garbled_copy(line)
      and (read(line, false, style) != read(sent.message[0], false, style)
        or marked_legs(@places, garbled(sent.message, line)) != marked) {
    @disputed.push(@through)
    @cabins[0].receive(line, false, style)
  }

  if @missing.has(@through) or @disputed.has(@through) {
    for edit cabin in @cabins { cabin.lose_an_amendment() }
  } else {
    @ordered_legs.add_all(marked)
  }
}

fn Model.text(self, rule: SpecialRule) -> Text {
  var body = ""
  for first in @missing.filter(number => not @missing.has(number - 1)) {
    var last = first
    while @missing.has(last + 1) { last += 1 }
    body.add(if last == first { "MISSING AMD {first}\n" } else { "MISSING AMD {first}-{last}\n" })
  }

  for number in @disputed { body.add("DISPUTED AMD {number}\n") }
  for leg, leg_text in legs {
    var lines = ""
    for service in 0..services.size {
      for cabin in 0..cabins.size {
        at = @places.find(Place { leg, service, cabin }) else continue
        if not @cabins[at].is_mentioned { continue }
        lines.add("{@places[at].name()} {@cabins[at].text(rule, @ordered_legs.has(leg))}\n")
      }
    }

    if not lines.is_empty() { body.add("{leg_text}\n{lines}") }
  }

  is_partial = ["MISSING", "DISPUTED", "HELD"].any(word => body.contains(word))
  through = if @through == 0 { "" } else { " THROUGH AMD {@through}" }
  "CONFIRM A7{through} {if is_partial { "PARTIAL" } else { "COMPLETE" }}\n{body}END\n"
}

// A message has to have a leg, so an airline with nothing to say sends +0, or orders 0.
fn with_a_leg(message: Message, places: [Place]) -> Message {
  if message[..places.size].any(line => not line_text(line, false).is_empty()) { return message }

  var sendable = message
  figure = Count { sign: :plus, meals: 0 }
  sendable[0] = Line { figure, kosher: none, vegetarian: none, is_only: false, is_new: false }
  sendable
}

fn Sent.with_legs(self, places: [Place]) -> Sent {
  message = with_a_leg(@message, places)
  :garbled_copy(line) = @fate else return Sent { message, fate: @fate }
  Sent { message, fate: :garbled_copy(with_a_leg(garbled(message, line), places)[0]) }
}

// The messages that arrive, in a random order.
fn deliver(places: [Place], sent: [Sent]) -> List<Text> {
  var mailbox = List<Text>()
  for at, amendment in sent {
    var copies: List<Message> = [amendment.message]
    match amendment.fate {
      :arrives => {}
      :arrives_twice => copies.push(amendment.message)
      :lost => copies.clear()
      :garbled_copy(line) => copies.push(garbled(amendment.message, line))
    }

    for nth, message in copies {
      text = message_text("AMD A7 {at + 1}", places, message)
      mailbox.insert(Sim.below(mailbox.size + 1), if nth == 0 { text } else { text.lower_ascii() })
    }
  }

  mailbox
}

test "a confirmation agrees with a plain model" (
  drawn: [Place; 4],
  drawn_order: Message,
  drawn_amendments: List<Sent>,
  rule: SpecialRule,
  style: AmendmentStyle,
) {
  var places = List<Place>()
  for place in drawn { places.push_unique(place) }
  order = with_a_leg(drawn_order, places)
  sent = drawn_amendments.map(amendment => amendment.with_legs(places))
  profile = Profile { ..airline(rule, style), cabins: ["Y", "J"] }
  order_text = message_text("ORDER A7", places, order)

  // A loss hides what came before it, so the kitchen asks after each amendment.
  var model = Model.new(places, order)
  expect write_confirmation(confirm(profile, order_text, [])) == model.text(rule)
  for at, amendment in sent {
    model.amend(amendment, style)
    mailbox = deliver(places, sent[..at + 1])
    sent_through = if amendment.fate is :lost { at + 1 } else { Sim.below(at + 2) }
    confirmation = confirm(profile, order_text, mailbox, u32(sent_through))
    expect write_confirmation(confirmation) == model.text(rule)
  }
}
