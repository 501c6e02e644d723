// Writes generated orders as text, and compares the whole of each confirmation and sheet with a
// plain model's. An order has few cabins, meals and numbers, so that its messages often overlap,
// repeat and leave gaps.
import sim
import ../mealorders { confirm, make_sheet, write_confirmation, write_sheet }
import ../src/profile { AmendmentStyle, Profile }
import ../src/samples { airline }
import ../src/trays { SpecialRule }

// These are in the order of a confirmation. For each part of a leg, two of them differ in nothing
// else, and two would swap if the next part were compared first.
const legs: List<Text> = [
  "QX417/31DEC26 LHR-JFK",
  "QX1000/08JAN27 MAN-JFK",
  "QX417/08JAN27 LHR-JFK",
  "QX417/08JAN27 MAN-BOS",
  "QX417/08JAN27 MAN-JFK",
]

// So are these, which isn't alphabetical order.
const services: List<Text> = ["DIN", "BRK"]
const cabins: List<Text> = ["Y", "J", "CREW"]

// A cabin at a service on a leg, by their positions in the lists above.
type Place { leg: Int, service: Int, cabin: Int }
  where 0 <= leg < 5 and 0 <= service < 2 and 0 <= cabin < 3

type Small = Int where 0 <= it <= 6
type Sign = bare | equals | plus | minus
type Count { sign: Sign, meals: Small }

// A line that says nothing isn't sent. Otherwise `is_new` puts its leg above it, marked NEW.
type Line { figure: Count?, kosher: Count?, vegetarian: Count?, is_only: Bool, is_new: Bool }

const zero_line = Line {
  figure: Count { sign: :plus, meals: 0 },
  kosher: none,
  vegetarian: none,
  is_only: false,
  is_new: false,
}

// What a message says about each of the order's places.
type Message = [Line?; 4]

type LegMark = full | cancel | cancel_new
type Marks { legs: [LegMark?; 5] = [none; 5], is_whole_order: Bool = false }

// One copy of a message.
type Telex { message: Message, marks: Marks = Marks {} }

// What becomes of an amendment on its way. A garbled copy arrives beside the true one, with another
// line for the first place, and a remarked copy does so with other marks.
type Fate = arrives | arrives_twice | lost | garbled_copy(Line?) | remarked_copy(Marks)
type Sent { message: Message, marks: Marks?, fate: Fate }

fn Place.name(self) -> Text { "{services[@service]} {cabins[@cabin]}" }

fn count_text(code: Str, given: Count?, is_order: Bool) -> Text {
  count = given else return ""
  sign = match count.sign {
    _ if is_order => ""
    :bare => ""
    :equals => "="
    :plus => "+"
    :minus => "-"
  }

  " {code} {sign}{count.meals}"
}

fn line_text(given: Line?, is_order: Bool) -> Text {
  line = given else return ""
  count_text("", line.figure, is_order)
    + count_text("KSML", line.kosher, is_order)
    + count_text("VGML", line.vegetarian, is_order)
    + if line.is_only { " ONLY" } else { "" }
}

// Each call may put the lines in another order, and may come back to a leg that it has left. Then
// FULL is on any one of that leg's lines.
fn Telex.text(self, heading: Str, places: [Place]) -> Text {
  var blocks = List<(Int, Text, Text)>(), left = List.filled_by(places.size, at => at)
  while not left.is_empty() {
    at = left.remove(Sim.below(left.size))
    counts = line_text(@message[at], heading.starts_with("ORDER"))
    if counts.is_empty() { continue }
    mark = if @message[at]?.is_new == true { " NEW" } else { "" }
    if blocks.last()?.0 != places[at].leg or mark != "" { blocks.push((places[at].leg, mark, "")) }
    blocks[blocks.size - 1].2.add("{places[at].name()}{counts}\n")
  }

  for leg, given in @marks.legs {
    mark = given else continue
    if mark is :full {
      own = List.filled_by(blocks.size, at => at).filter(at => blocks[at].0 == leg)
      blocks[sim.one_of(own)].1.add(" FULL")
    } else {
      words = if mark is :cancel { " CANCEL" } else { sim.one_of([" CANCEL NEW", " NEW CANCEL"]) }
      blocks.insert(Sim.below(blocks.size + 1), (leg, words, ""))
    }
  }

  body = blocks.map(((leg, marks, meals)) => "{legs[leg]}{marks}\n{meals}").join("")
  "{heading}{if @marks.is_whole_order { " FULL" } else { "" }}\n{body}END"
}

fn Telex.new_legs(self, places: [Place]) -> Set<Int> {
  var marked = Set<Int>()
  for at, place in places {
    if @message[at]?.is_new == true and line_text(@message[at], false) != "" {
      marked.add(place.leg)
    }
  }

  for leg, mark in @marks.legs {
    if mark is some(:cancel_new) { marked.add(leg) }
  }

  marked
}

fn Telex.gives_meals(self, places: [Place], leg: Int) -> Bool {
  for at, place in places {
    if place.leg == leg and line_text(@message[at], false) != "" { return true }
  }

  false
}

fn Telex.says_cancel(self, leg: Int) -> Bool { @marks.legs[leg] is some(:cancel | :cancel_new) }

fn Telex.cancels(self, places: [Place], leg: Int) -> Bool {
  @says_cancel(leg) or (@marks.is_whole_order and not @gives_meals(places, leg))
}

fn Telex.is_full(self, leg: Int) -> Bool {
  @marks.is_whole_order or @marks.legs[leg] is some(:full)
}

// What a number with no sign is.
type Bare = replacement | change | change_on_a_new_leg

fn Telex.bare(self, places: [Place], leg: Int, style: AmendmentStyle) -> Bare {
  if @is_full(leg) or style is :replacements { return :replacement }
  if @new_legs(places).has(leg) { :change_on_a_new_leg } else { :change }
}

fn Telex.agrees_with(self, other: Telex, places: [Place], style: AmendmentStyle) -> Bool {
  if @marks != other.marks or @new_legs(places) != other.new_legs(places) { return false }
  for at, place in places {
    bare = @bare(places, place.leg, style)
    if read(@message[at], false, bare) != read(other.message[at], false, bare) { return false }
  }

  true
}

type Meaning = nothing | becomes(Int) | moves_by(Int) | starts_at(Int)

fn meaning(given: Count?, is_order: Bool, bare: Bare) -> Meaning {
  count = given else return :nothing
  match count.sign {
    _ if is_order => :becomes(count.meals)
    :bare if bare is :replacement => :becomes(count.meals)
    :bare if bare is :change_on_a_new_leg and count.meals > 0 => :starts_at(count.meals)
    :equals => :becomes(count.meals)
    :bare | :plus => :moves_by(count.meals)
    :minus => :moves_by(-count.meals)
  }
}

// What a line says of the figure, the kosher, vegetarian and other special meals, and ONLY.
fn read(given: Line?, is_order: Bool, bare: Bare) -> (List<Meaning>, Bool) {
  counts: List<Count?> = [given?.figure, given?.kosher, given?.vegetarian, none]
  (counts.map(count => meaning(count, is_order, bare)), given?.is_only else false)
}

type State = known(Int) | lost | below_zero | in_doubt

// A count is named once a message has given it, and a held cabin lists it until ONLY leaves it out.
type Meal { state: State = :known(0), is_named: Bool = false, is_listed: Bool = false }

// Its meals are in the order that `read` gives.
type Cabin { meals: List<Meal> = List.filled(4, Meal {}), is_mentioned: Bool = false }

fn Cabin.receive(edit self, given: Line?, is_order: Bool, bare: Bare) {
  (meanings, is_only) = read(given, is_order, bare)
  if is_only or meanings.any(each => each is not :nothing) { @is_mentioned = true }
  for at, said in meanings {
    edit meal = @meals[at]
    if said is not :nothing { meal = Meal { ..meal, is_named: true, is_listed: true } }
    match said {
      :becomes(meals) => meal.state = :known(meals)
      :moves_by(change) => if meal.state is :known(had) {
        meal.state = if had + change < 0 { :below_zero } else { :known(had + change) }
      }
      :starts_at(meals) => if meal.state is :known(had) {
        meal.state = if had > 0 { :in_doubt } else { :known(meals) }
      }
      :nothing => if is_only and at > 0 {
        meal = Meal { ..meal, state: :known(0), is_listed: false }
      }
    }
  }
}

fn Cabin.replace_by_zero(edit self) {
  for edit meal in @meals { meal = Meal { ..meal, state: :known(0), is_listed: false } }
}

fn Cabin.lose_an_amendment(edit self) {
  for edit meal in @meals {
    meal = Meal { ..meal, state: :lost, is_listed: meal.is_named }
  }
}

fn Cabin.text(self, rule: SpecialRule, is_leg_accepted: Bool) -> Text {
  states = @meals.map(meal => meal.state)
  if states.has(:lost) { return @held_text("MISSING AMENDMENT", rule) }
  if not is_leg_accepted { return @held_text("LEG NOT ORDERED", rule) }
  if states.has(:below_zero) { return @held_text("BELOW ZERO", rule) }
  [:known(figure), :known(kosher), :known(vegetarian), _] =
    states else return @held_text("MAY BE A REPEAT", rule)
  total = if rule is :included { figure } else { figure + kosher + vegetarian }
  if total < kosher + vegetarian { return @held_text("TOO MANY SPECIALS", rule) }

  var text = "TOTAL {total} ORDINARY {total - kosher - vegetarian}"
  if kosher > 0 { text.add(" KSML {kosher}") }
  if vegetarian > 0 { text.add(" VGML {vegetarian}") }
  text
}

fn Cabin.held_text(self, reason: Str, rule: SpecialRule) -> Text {
  shown = @meals.map(meal => if meal.state is :known(meals) { "{meals}" } else { "?" })
  var text = "HELD ({reason}) {if rule is :included { "TOTAL" } else { "ORDINARY" }} {shown[0]}"
  if @meals[1].is_listed { text.add(" KSML {shown[1]}") }
  if @meals[2].is_listed { text.add(" VGML {shown[2]}") }
  if @meals[3].state is :lost { text.add(" OTHERS ?") }
  text
}

// The highest amendment in hand that names a leg or cancels it.
type LastWord { number: Int = 0, cancels: Bool = false, says_cancel: Bool = false }

type Model {
  places: List<Place>,
  cabins: List<Cabin>,
  ordered_legs: Set<Int> = Set(),
  named_legs: Set<Int> = Set(),
  last_words: List<LastWord> = List.filled(legs.size, LastWord {}),
  superseded: List<Int> = [],
  through: Int = 0,
  missing: List<Int> = [],
  disputed: List<Int> = [],
}

fn Model.new(places: [Place], order: Message) -> Model {
  var model = Model { places, cabins: List.filled(places.size, Cabin {}) }
  for at, place in places {
    model.cabins[at].receive(order[at], true, :replacement)
    if model.cabins[at].is_mentioned { model.ordered_legs.add(place.leg) }
  }

  model.named_legs = model.ordered_legs
  model
}

fn Model.amend(edit self, copies: [Telex], style: AmendmentStyle) {
  @through += 1
  for leg in 0..legs.size { @hear_of(leg, copies) }
  if copies.size > 0 and copies.all(other => other.agrees_with(copies[0], @places, style)) {
    @receive(copies[0], style)
    @ordered_legs.add_all(copies[0].new_legs(@places))
    if copies[0].marks.is_whole_order { @superseded = @missing + @disputed }
  } else {
    if copies.is_empty() { @missing.push(@through) } else { @disputed.push(@through) }
    for telex in copies { @receive(telex, style) }
    for edit cabin in @cabins { cabin.lose_an_amendment() }
  }
}

fn Model.hear_of(edit self, leg: Int, copies: [Telex]) {
  says_cancel = copies.any(telex => telex.says_cancel(leg))
  names = says_cancel or copies.any(telex => telex.gives_meals(@places, leg))
  cancels = copies.any(telex => telex.cancels(@places, leg))
  if names { @named_legs.add(leg) }
  if names or cancels {
    @last_words[leg] = LastWord { number: @through, cancels, says_cancel }
  }
}

fn Model.receive(edit self, telex: Telex, style: AmendmentStyle) {
  for at in 0..@places.size {
    leg = @places[at].leg
    if telex.is_full(leg) or telex.cancels(@places, leg) { @cabins[at].replace_by_zero() }
    @cabins[at].receive(telex.message[at], false, telex.bare(@places, leg, style))
  }
}

fn Model.loss_ending(self, number: Int) -> Text {
  if @superseded.has(number) { " SUPERSEDED" } else { "" }
}

fn Model.leg_ending(self, leg: Int) -> Text {
  last = @last_words[leg]
  if not last.cancels { return "" }
  if (@missing + @disputed).any(number => number >= last.number) {
    return " CANCEL HELD (MISSING AMENDMENT)"
  }

  if last.says_cancel and not @ordered_legs.has(leg) { return " CANCEL HELD (LEG NOT ORDERED)" }
  " CANCELLED"
}

fn Model.text(self, rule: SpecialRule) -> Text {
  var body = ""
  for first in @missing.filter(number => not @missing.has(number - 1)) {
    var last = first
    while @missing.has(last + 1) { last += 1 }
    numbers = if last == first { "{first}" } else { "{first}-{last}" }
    body.add("MISSING AMD {numbers}{@loss_ending(first)}\n")
  }

  for number in @disputed { body.add("DISPUTED AMD {number}{@loss_ending(number)}\n") }
  for leg, leg_text in legs {
    if not @named_legs.has(leg) { continue }
    body.add("{leg_text}{@leg_ending(leg)}\n")
    is_accepted = @ordered_legs.has(leg) or @leg_ending(leg) == " CANCELLED"
    for service in 0..services.size {
      for cabin in 0..cabins.size {
        at = @places.find(Place { leg, service, cabin }) else continue
        if not @cabins[at].is_mentioned { continue }
        body.add("{@places[at].name()} {@cabins[at].text(rule, is_accepted)}\n")
      }
    }
  }

  is_partial = body.contains("HELD") or @superseded.size < @missing.size + @disputed.size
  through = if @through == 0 { "" } else { " THROUGH AMD {@through}" }
  "CONFIRM A7{through} {if is_partial { "PARTIAL" } else { "COMPLETE" }}\n{body}END\n"
}

// Does what the cooks did by hand, from the text of a confirmation. It shares the confirmation's
// first line, and shows no figure that a held cabin, a stray leg or a lost amendment could change.
fn sheet_from(confirmation: Str) -> Text {
  lines = confirmation.lines()
  has_loss = lines.any(line => {
    (line.starts_with("MISSING") or line.starts_with("DISPUTED"))
      and not line.ends_with("SUPERSEDED")
  })

  has_stray_leg = confirmation.contains("LEG NOT ORDERED")
  var text = lines[0].replace("CONFIRM", "SHEET") + "\n"
  for date in ["31DEC26", "08JAN27"] {
    var day = ""
    for service in services {
      for cabin in cabins {
        var found = List<Text>(), is_that_day = false
        for line in lines {
          if line.has('/') { is_that_day = line.contains(date) }
          if is_that_day and line.starts_with("{service} {cabin} ") { found.push(line) }
        }

        if day_text(found, has_loss, has_stray_leg) is some(counts) {
          day.add("{service} {cabin} {counts}\n")
        }
      }
    }

    if day != "" { text.add("{date}\n{day}") }
  }

  text + "END\n"
}

fn day_text(lines: [Text], has_loss: Bool, has_stray_leg: Bool) -> Text? {
  if lines.all(line => line.ends_with(" TOTAL 0 ORDINARY 0")) { return none }
  if has_loss { return "HELD (MISSING AMENDMENT)" }
  if has_stray_leg { return "HELD (LEG NOT ORDERED)" }
  for reason in ["BELOW ZERO", "MAY BE A REPEAT", "TOO MANY SPECIALS"] {
    if lines.any(line => line.contains(reason)) { return "HELD ({reason})" }
  }

  var text = "TOTAL {sum_of("TOTAL", lines)} ORDINARY {sum_of("ORDINARY", lines)}"
  for code in ["KSML", "VGML"] {
    if sum_of(code, lines) > 0 { text.add(" {code} {sum_of(code, lines)}") }
  }

  text
}

fn sum_of(name: Str, lines: [Text]) -> Int {
  lines.sum(line => {
    words = line.words().list()
    at = words.find(name) else return 0
    words[at + 1].to_int() else panic("a confirmed cabin has only numbers")
  })
}

// Makes a message that can be read. A cancelled leg has no meals, a FULL one has meals and no
// changes, a bare change has no = or ONLY beside it, and an airline with nothing to say sends +0,
// or orders 0.
fn sendable(message: Message, marks: Marks, places: [Place], style: AmendmentStyle) -> Telex {
  var telex = Telex { message, marks }
  if message[..places.size].all(line => line_text(line, false).is_empty()) {
    telex.message[0] = zero_line
  }

  for at, place in places {
    if telex.says_cancel(place.leg) { telex.message[at] = none }
    if telex.is_full(place.leg) and edit telex.message[at] is some(line) {
      line.figure = without_change(line.figure)
      line.kosher = without_change(line.kosher)
      line.vegetarian = without_change(line.vegetarian)
    } else if style is :changes and edit telex.message[at] is some(line) and line.restates() {
      line.figure = with_sign(line.figure)
      line.kosher = with_sign(line.kosher)
      line.vegetarian = with_sign(line.vegetarian)
    }
  }

  for leg, mark in marks.legs {
    if mark is some(:full) and not telex.gives_meals(places, leg) { telex.marks.legs[leg] = none }
  }

  telex
}

fn without_change(given: Count?) -> Count? {
  count = try given
  if count.sign is :plus | :minus { Count { ..count, sign: :bare } } else { count }
}

fn Line.restates(self) -> Bool {
  @is_only or [@figure, @kosher, @vegetarian].any(count => count?.sign is some(:equals))
}

fn with_sign(given: Count?) -> Count? {
  count = try given
  if count.sign is :bare { Count { ..count, sign: :plus } } else { count }
}

// The copies that arrive.
fn Sent.copies(self, places: [Place], style: AmendmentStyle) -> List<Telex> {
  marks = @marks else Marks {}
  telex = sendable(@message, marks, places, style)
  match @fate {
    :arrives => [telex]
    :arrives_twice => [telex, telex]
    :lost => []
    :garbled_copy(line) => [
      telex,
      sendable([line, @message[1], @message[2], @message[3]], marks, places, style),
    ]
    :remarked_copy(other) => [telex, sendable(@message, other, places, style)]
  }
}

// The messages that arrive, in a random order.
fn deliver(places: [Place], sent: [Sent], style: AmendmentStyle) -> List<Text> {
  var mailbox = List<Text>()
  for at, amendment in sent {
    for nth, telex in amendment.copies(places, style) {
      text = telex.text("AMD A7 {at + 1}", places)
      mailbox.insert(Sim.below(mailbox.size + 1), if nth == 0 { text } else { text.lower_ascii() })
    }
  }

  mailbox
}

fn compare_with_model(
  drawn: [Place],
  drawn_order: Message,
  sent: [Sent],
  rule: SpecialRule,
  style: AmendmentStyle,
) {
  var places = List<Place>()
  for place in drawn { places.push_unique(place) }
  order = sendable(drawn_order, Marks {}, places, :replacements)
  profile = Profile { ..airline(rule, style), cabins: ["Y", "J"] }
  order_text = order.text("ORDER A7", places)

  // A loss hides what came before it, so the kitchen asks after each amendment.
  var model = Model.new(places, order.message)
  expect write_confirmation(confirm(profile, order_text, [])) == model.text(rule)
  expect write_sheet(make_sheet(profile, order_text, [])) == sheet_from(model.text(rule))
  for at, amendment in sent {
    model.amend(amendment.copies(places, style), style)
    mailbox = deliver(places, sent[..at + 1], style)
    sent_through = if amendment.fate is :lost { at + 1 } else { Sim.below(at + 2) }
    confirmation = confirm(profile, order_text, mailbox, u32(sent_through))
    expect write_confirmation(confirmation) == model.text(rule)
    sheet = make_sheet(profile, order_text, mailbox, u32(sent_through))
    expect write_sheet(sheet) == sheet_from(model.text(rule))
  }
}

test "a confirmation agrees with a plain model" (
  places: [Place; 4],
  order: Message,
  sent: List<Sent>,
  rule: SpecialRule,
  style: AmendmentStyle,
) {
  // FULL and CANCEL cut a count's history short, so they have a test of their own.
  unmarked = sent.map(amendment => {
    fate: Fate = if amendment.fate is :remarked_copy(_) { :arrives } else { amendment.fate }
    Sent { ..amendment, marks: none, fate }
  })

  compare_with_model(places, order, unmarked, rule, style)
}

test "a confirmation agrees with the model when legs are restated and cancelled" (
  places: [Place; 4],
  order: Message,
  sent: List<Sent>,
  rule: SpecialRule,
  style: AmendmentStyle,
) {
  compare_with_model(places, order, sent, rule, style)
}

// Few of the orders above have two legs of one day with the same cabin, or are free of losses and
// stray legs.
test "a sheet agrees with the model when its legs share their cabins" (
  drawn: [Place; 4],
  order: Message,
  sent: List<Sent>,
  rule: SpecialRule,
  style: AmendmentStyle,
  orders_every_leg: Bool,
) {
  places = drawn.map(place => Place { ..drawn[0], leg: place.leg })
  arrived = sent.map(amendment => Sent { ..amendment, fate: :arrives })
  var listed = order
  for edit line in listed {
    if orders_every_leg and line_text(line, true).is_empty() { line = zero_line }
  }

  compare_with_model(places, listed, arrived, rule, style)
}
