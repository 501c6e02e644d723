// A plain model of a confirmation, which takes the amendments one at a time and writes the text. It
// shares no code with the library, so that one slip can't change both.
import ../../src/profile { AmendmentStyle }
import ../../src/trays { SpecialRule }
import ./messages { Count, Kind, Line, Place, Telex, legs, services }

// What a number with no sign is.
type Bare = replacement | change | change_on_a_new_leg

fn bare_in(telex: Telex, places: [Place], leg: Int, style: AmendmentStyle) -> Bare {
  if telex.is_full(leg) or style is :replacements { return :replacement }
  if telex.new_legs(places).has(leg) { :change_on_a_new_leg } else { :change }
}

fn copies_agree(a: Telex, b: Telex, places: [Place], style: AmendmentStyle) -> Bool {
  if a.marks != b.marks or a.new_legs(places) != b.new_legs(places) { return false }
  for at, place in places {
    bare = bare_in(a, places, place.leg, style)
    if read(a.message[at], a.kind, bare) != read(b.message[at], b.kind, bare) { return false }
  }

  true
}

type Meaning = nothing | becomes(Int) | moves_by(Int) | starts_at(Int)

fn meaning(given: Count?, kind: Kind, bare: Bare) -> Meaning {
  count = given else return :nothing
  match count.sign {
    _ if kind is :order => :becomes(count.meals)
    :bare if bare is :replacement => :becomes(count.meals)
    :bare if bare is :change_on_a_new_leg and count.meals > 0 => :starts_at(count.meals)
    :equals => :becomes(count.meals)
    :bare | :plus => :moves_by(count.meals)
    :minus => :moves_by(-count.meals)
  }
}

// What a line says of the figure, the kosher, vegetarian and other special meals, and ONLY.
fn read(given: Line?, kind: Kind, bare: Bare) -> (List<Meaning>, Bool) {
  counts: List<Count?> = [given?.figure, given?.kosher, given?.vegetarian, none]
  (counts.map(count => meaning(count, kind, bare)), given?.is_only else false)
}

type State = known(Int) | lost | below_zero | in_doubt

// A count is named once a message has given it, and a held cabin lists it until ONLY leaves it out.
type Meal { state: State = :known(0), is_named: Bool = false, is_listed: Bool = false }

// Its meals are in the order that `read` gives.
type Cabin { meals: List<Meal> = List.filled(4, Meal {}), is_mentioned: Bool = false }

fn Cabin.receive(edit self, given: Line?, kind: Kind, bare: Bare) {
  (meanings, is_only) = read(given, kind, bare)
  if is_only or meanings.any(each => each is not :nothing) { @is_mentioned = true }
  for at, said in meanings {
    edit meal = @meals[at]
    if said is not :nothing { meal = Meal { ..meal, is_named: true, is_listed: true } }
    match said {
      :becomes(meals) => meal.state = :known(meals)
      :moves_by(change) => if meal.state is :known(had) {
        meal.state = if had + change < 0 { :below_zero } else { :known(had + change) }
      }
      :starts_at(meals) => if meal.state is :known(had) {
        meal.state = if had > 0 { :in_doubt } else { :known(meals) }
      }
      :nothing => if is_only and at > 0 {
        meal = Meal { ..meal, state: :known(0), is_listed: false }
      }
    }
  }
}

fn Cabin.replace_by_zero(edit self) {
  for edit meal in @meals { meal = Meal { ..meal, state: :known(0), is_listed: false } }
}

fn Cabin.lose_an_amendment(edit self) {
  for edit meal in @meals {
    meal = Meal { ..meal, state: :lost, is_listed: meal.is_named }
  }
}

fn Cabin.text(self, rule: SpecialRule, is_leg_accepted: Bool) -> Text {
  states = @meals.map(meal => meal.state)
  if states.has(:lost) { return @held_text("MISSING AMENDMENT", rule) }
  if not is_leg_accepted { return @held_text("LEG NOT ORDERED", rule) }
  if states.has(:below_zero) { return @held_text("BELOW ZERO", rule) }
  [:known(figure), :known(kosher), :known(vegetarian), _] =
    states else return @held_text("MAY BE A REPEAT", rule)
  total = if rule is :included { figure } else { figure + kosher + vegetarian }
  if total < kosher + vegetarian { return @held_text("TOO MANY SPECIALS", rule) }

  var text = "TOTAL {total} ORDINARY {total - kosher - vegetarian}"
  if kosher > 0 { text.add(" KSML {kosher}") }
  if vegetarian > 0 { text.add(" VGML {vegetarian}") }
  text
}

fn Cabin.held_text(self, reason: Str, rule: SpecialRule) -> Text {
  shown = @meals.map(meal => if meal.state is :known(meals) { "{meals}" } else { "?" })
  var text = "HELD ({reason}) {if rule is :included { "TOTAL" } else { "ORDINARY" }} {shown[0]}"
  if @meals[1].is_listed { text.add(" KSML {shown[1]}") }
  if @meals[2].is_listed { text.add(" VGML {shown[2]}") }
  if @meals[3].state is :lost { text.add(" OTHERS ?") }
  text
}

// The highest amendment in hand that names a leg or cancels it.
type LastWord { number: Int = 0, cancels: Bool = false, says_cancel: Bool = false }

pub type Model {
  places: List<Place>,
  cabins: List<Cabin>,
  ordered_legs: Set<Int> = Set(),
  named_legs: Set<Int> = Set(),
  last_words: List<LastWord> = List.filled(legs.size, LastWord {}),
  superseded: List<Int> = [],
  through: Int = 0,
  missing: List<Int> = [],
  disputed: List<Int> = [],
}

pub fn Model.new(places: [Place], order: Telex) -> Model {
  var model = Model { places, cabins: List.filled(places.size, Cabin {}) }
  for at, place in places {
    model.cabins[at].receive(order.message[at], order.kind, :replacement)
    if model.cabins[at].is_mentioned { model.ordered_legs.add(place.leg) }
  }

  model.named_legs = model.ordered_legs
  model
}

pub fn Model.amend(edit self, copies: [Telex], style: AmendmentStyle) {
  @through += 1
  for leg in 0..legs.size { @hear_of(leg, copies) }
  if copies.size > 0 and copies.all(other => copies_agree(other, copies[0], @places, style)) {
    @receive(copies[0], style)
    @ordered_legs.add_all(copies[0].new_legs(@places))
    if copies[0].marks.is_whole_order { @superseded = @missing + @disputed }
  } else {
    if copies.is_empty() { @missing.push(@through) } else { @disputed.push(@through) }
    for telex in copies { @receive(telex, style) }
    for edit cabin in @cabins { cabin.lose_an_amendment() }
  }
}

fn Model.hear_of(edit self, leg: Int, copies: [Telex]) {
  says_cancel = copies.any(telex => telex.says_cancel(leg))
  names = says_cancel or copies.any(telex => telex.gives_meals(@places, leg))
  cancels = copies.any(telex => telex.cancels(@places, leg))
  if names { @named_legs.add(leg) }
  if names or cancels {
    @last_words[leg] = LastWord { number: @through, cancels, says_cancel }
  }
}

fn Model.receive(edit self, telex: Telex, style: AmendmentStyle) {
  for at in 0..@places.size {
    leg = @places[at].leg
    if telex.is_full(leg) or telex.cancels(@places, leg) { @cabins[at].replace_by_zero() }
    @cabins[at].receive(telex.message[at], telex.kind, bare_in(telex, @places, leg, style))
  }
}

fn Model.loss_ending(self, number: Int) -> Text {
  if @superseded.has(number) { " SUPERSEDED" } else { "" }
}

fn Model.leg_ending(self, leg: Int) -> Text {
  last = @last_words[leg]
  if not last.cancels { return "" }
  if (@missing + @disputed).any(number => number >= last.number) {
    return " CANCEL HELD (MISSING AMENDMENT)"
  }

  if last.says_cancel and not @ordered_legs.has(leg) { return " CANCEL HELD (LEG NOT ORDERED)" }
  " CANCELLED"
}

pub fn Model.text(self, rule: SpecialRule) -> Text {
  var body = ""
  for first in @missing.filter(number => not @missing.has(number - 1)) {
    var last = first
    while @missing.has(last + 1) { last += 1 }
    numbers = if last == first { "{first}" } else { "{first}-{last}" }
    body.add("MISSING AMD {numbers}{@loss_ending(first)}\n")
  }

  for number in @disputed { body.add("DISPUTED AMD {number}{@loss_ending(number)}\n") }
  for leg, leg_text in legs {
    if not @named_legs.has(leg) { continue }
    body.add("{leg_text}{@leg_ending(leg)}\n")
    is_accepted = @ordered_legs.has(leg) or @leg_ending(leg) == " CANCELLED"
    for service in 0..services.size {
      for cabin in 0..messages.cabins.size {
        at = @places.find(Place { leg, service, cabin }) else continue
        if not @cabins[at].is_mentioned { continue }
        body.add("{@places[at].name()} {@cabins[at].text(rule, is_accepted)}\n")
      }
    }
  }

  is_partial = body.contains("HELD") or @superseded.size < @missing.size + @disputed.size
  through = if @through == 0 { "" } else { " THROUGH AMD {@through}" }
  "CONFIRM A7{through} {if is_partial { "PARTIAL" } else { "COMPLETE" }}\n{body}END\n"
}
