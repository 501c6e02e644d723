// Numbers with no sign, from an airline that sends changes, where they may not be meant as changes.
import sim
import ../mealorders { confirm, make_sheet }
import ../src/profile { AmendmentStyle }
import ../src/reader { read_amendment }
import ../src/refusals { Refusal }
import ../src/samples { airline }
import ../src/trays { SpecialRule }
import ./helpers {
  amendment, confirmed, leg_a, leg_b, leg_c, numbered, one_day_order, sample_profile, sheet_for,
  whole_order,
}

// C isn't in the order, so this is held.
const stray = "{leg_c}\nDIN Y 180 VGML 4"
const resent = "{leg_c} NEW\nDIN Y 180 VGML 4"

fn with_leg_c(heading: Str, counts: Str) -> Text {
  """
    CONFIRM A7 THROUGH {heading}
    {leg_a}
    DIN Y TOTAL 200 ORDINARY 191 VGML 9
    {leg_b}
    DIN Y TOTAL 150 ORDINARY 150
    {leg_c}
    DIN Y {counts}
    END

    """
}

test "a leg that's sent again with NEW is held, whichever of its lines has the mark" {
  again = each(resent, "{leg_c}\nDIN Y 180\n{leg_c} NEW\nDIN Y VGML 4")
  expect confirmed(one_day_order, numbered([stray, again]))
    == with_leg_c("AMD 2 PARTIAL", "HELD (MAY BE A REPEAT) TOTAL ? VGML ?")

  expect sheet_for(one_day_order, numbered([stray, again])) == """
    SHEET A7 THROUGH AMD 2 PARTIAL
    08JAN27
    DIN Y TOTAL 350 ORDINARY 341 VGML 9
    09JAN27
    DIN Y HELD (MAY BE A REPEAT)
    END

    """
}

test "a count that may be a repeat stays unknown until it's replaced" {
  (body, status, counts) = each(
    ("{leg_c}\nDIN Y =180 VGML =4", "COMPLETE", "TOTAL 180 ORDINARY 176 VGML 4"),
    ("{leg_c}\nDIN Y =180 ONLY", "COMPLETE", "TOTAL 180 ORDINARY 180"),
    ("{leg_c} FULL\nDIN Y 170", "COMPLETE", "TOTAL 170 ORDINARY 170"),
    ("{leg_c}\nDIN Y =180", "PARTIAL", "HELD (MAY BE A REPEAT) TOTAL 180 VGML ?"),
    ("{leg_c}\nDIN Y -999 VGML +1", "PARTIAL", "HELD (MAY BE A REPEAT) TOTAL ? VGML ?"),
  )

  expect confirmed(one_day_order, numbered([stray, resent, body]))
    == with_leg_c("AMD 3 {status}", counts)
}

test "a possible repeat comes after BELOW ZERO, and before TOO MANY SPECIALS" {
  (meals, counts) = each(
    ("180 VGML -5", "HELD (BELOW ZERO) TOTAL ? VGML ?"),
    ("-181 VGML 4", "HELD (BELOW ZERO) TOTAL ? VGML ?"),
    ("VGML 4 KSML 181", "HELD (MAY BE A REPEAT) TOTAL 180 KSML 181 VGML ?"),
  )

  expect confirmed(one_day_order, numbered([stray, "{leg_c} NEW\nDIN Y {meals}"]))
    == with_leg_c("AMD 2 PARTIAL", counts)
}

test "a held leg is confirmed by a NEW that can't be a repeat" {
  (body, style, counts) = each<(Text, AmendmentStyle, Text)>(
    ("{leg_c} NEW FULL\nDIN Y 180 VGML 4", :changes, "TOTAL 180 ORDINARY 176 VGML 4"),
    (resent, :replacements, "TOTAL 180 ORDINARY 176 VGML 4"),
    ("{leg_c} NEW\nDIN Y 0 KSML 2", :changes, "TOTAL 180 ORDINARY 174 KSML 2 VGML 4"),
    ("{leg_c} NEW\nDIN Y +5", :changes, "TOTAL 185 ORDINARY 181 VGML 4"),
  )

  expect confirmed(one_day_order, numbered([stray, body]), airline(:included, style))
    == with_leg_c("AMD 2 COMPLETE", counts)
}

test "a bare number on a NEW leg isn't a repeat once the leg is cancelled or restated" {
  meals = "{leg_a} NEW\nDIN Y 180 VGML 4"
  amendments = each<List<Text>>(numbered(["{leg_a} CANCEL", meals]), [
    whole_order(1, "{meals}\n{leg_b}\nDIN Y 150"),
  ])

  expect confirmed(one_day_order, amendments) == """
    CONFIRM A7 THROUGH AMD {amendments.size} COMPLETE
    {leg_a}
    DIN Y TOTAL 180 ORDINARY 176 VGML 4
    {leg_b}
    DIN Y TOTAL 150 ORDINARY 150
    END

    """
}

test "a bare number on a NEW leg doesn't lift the block of a missing amendment" {
  lines = confirmed(one_day_order, [amendment(2, "{leg_a} NEW\nDIN Y 180 VGML 4")]).lines()
  expect lines[2..4] == [leg_a, "DIN Y HELD (MISSING AMENDMENT) TOTAL ? VGML ? OTHERS ?"]
}

test "copies that say 180 and +180 are disputed on a NEW leg, and only there" {
  (mark, meals) = (each("", " NEW"), each(0, 180))
  copies = ["", "+"].map(sign => amendment(1, "{leg_c}{mark}\nDIN Y {sign}{meals}"))
  expect confirm(sample_profile, one_day_order, copies).disputed.has(1)
    == (mark == " NEW" and meals > 0)
}

test "a bare number is refused in a cabin that has = or ONLY, on any of its lines" {
  (meals, line, word) = each(
    ("DIN Y =210 VGML 9", 3, "9"),
    ("DIN Y 0 ONLY", 3, "0"),
    ("DIN Y VGML 9\nDIN Y =210", 3, "9"),
    ("DIN Y ONLY\n{leg_b}\nDIN Y 5\n{leg_a}\nDIN Y 07", 7, "07"),
    // The first such number is named, wherever the = or ONLY is.
    ("DIN Y 1 KSML 2\nDIN J =3 VGML 4\nDIN Y VGML =5", 3, "1"),
  )

  amendments = numbered(["{leg_a}{each("", " NEW")}\n{meals}"])
  expected = Refusal { problem: :bare_number, line, word, amendment_index: 0 }
  expect confirm(sample_profile, one_day_order, amendments) fails Refusal(refusal)
    and refusal == expected
  expect make_sheet(sample_profile, one_day_order, amendments) fails Refusal(refusal)
    and refusal == expected
  expect expected.problem.explanation.contains("+, - or =")
}

test "= is accepted beside a signed number, a bare replacement or another cabin's bare change" {
  (body, style, counts, total_b) = each<(Text, AmendmentStyle, Text, Int)>(
    ("{leg_a}\nDIN Y =210 VGML +1", :changes, "ORDINARY 200 VGML 10", 150),
    ("{leg_a} FULL\nDIN Y =210 VGML 9", :changes, "ORDINARY 201 VGML 9", 150),
    ("{leg_a}\nDIN Y =210 VGML 9\n{leg_a} FULL\nDIN Y ONLY", :changes, "ORDINARY 201 VGML 9", 150),
    ("{leg_a}\nDIN Y =210 VGML 9", :replacements, "ORDINARY 201 VGML 9", 150),
    ("{leg_a}\nDIN Y =210\n{leg_b}\nDIN Y 5", :changes, "ORDINARY 201 VGML 9", 155),
  )

  expect confirmed(one_day_order, numbered([body]), airline(:included, style)) == """
    CONFIRM A7 THROUGH AMD 1 COMPLETE
    {leg_a}
    DIN Y TOTAL 210 {counts}
    {leg_b}
    DIN Y TOTAL {total_b} ORDINARY {total_b}
    END

    """
}

test "an order or a whole order may have a bare number beside = or ONLY" {
  mixed = one_day_order.replace("200 VGML 9", each("=200 VGML 9", "200 VGML 9 ONLY"))
  whole = mixed.replace("ORDER A7", "AMD A7 1 FULL")
  as_ordered = confirm(sample_profile, one_day_order, []).cabins
  expect confirm(sample_profile, mixed, []).cabins == as_ordered
  expect confirm(sample_profile, one_day_order, [whole]).cabins == as_ordered
}

test "a message that has another fault as well is refused for that one" {
  body = "{leg_a}\nDIN Y =210 VGML 9\n{leg_a} FULL X\nDIN J 5"
  expect confirmed(one_day_order, numbered([body])) fails Refusal { problem: :bad_leg, line: 4, .. }
}

type Small = Int where 0 <= it <= 4

table Sign | text: Str {
  bare     | ""
  plus     | "+"
  minus    | "-"
  equals   | "="
}

// An amendment that gives one count on leg A or C.
type Step { is_leg_c: Bool, is_new: Bool, is_figure: Bool, sign: Sign, meals: Small }

fn Step.leg(self) -> Str {
  if @is_leg_c { leg_c } else { leg_a }
}

fn Step.body(self) -> Text {
  count = "DIN Y {if @is_figure { "" } else { "VGML" }} {@sign.text}{@meals}"
  if not @is_new { return "{@leg()}\n{count}" }
  marked = "{@leg()} NEW\nDIN J +0"
  sim.one_of([
    "{@leg()} NEW\n{count}",
    "{marked}\n{@leg()}\n{count}",
    "{@leg()}\n{count}\n{marked}",
  ])
}

// What the kitchen is told of the step's count, whether its cabin is confirmed or held. It's none
// if the count is unknown.
fn Step.count_after(self, bodies: [Text], rule: SpecialRule) -> Int? {
  lines = confirmed(one_day_order, numbered(bodies), airline(rule, :changes)).lines()
  below = lines[(lines.find(@leg()) else return 0)..]
  words = (below.first_where(line => line.starts_with("DIN Y")) else return 0).words().list()
  name = if not @is_figure { "VGML" } else if rule is :included { "TOTAL" } else { "ORDINARY" }
  words[(words.find(name) else return 0) + 1].to_int()
}

test "a bare number on a NEW leg is never added to meals that are already there" (
  steps: List<Step>,
  rule: SpecialRule,
) {
  bodies = steps.map(step => step.body())
  for at, step in steps {
    if not (step.is_new and step.sign is :bare and step.meals > 0) { continue }
    after = step.count_after(bodies[..at + 1], rule)
    expect if step.count_after(bodies[..at], rule) == 0 {
      after == step.meals
    } else {
      after is none
    }
  }
}

// Each of the others differs from the first in one way.
table Place     | leg: Str | name: Str {
  first         | leg_a    | "DIN Y"
  other_leg     | leg_b    | "DIN Y"
  other_service | leg_a    | "BRK Y"
  other_cabin   | leg_a    | "DIN CREW"
}

table Topic  | word: Str {
  figure     | ""
  kosher     | "KSML"
  vegetarian | "VGML"
  only       | "ONLY"
}

// One count, or an ONLY, which has no use for the sign and the meals.
type Item { place: Place, topic: Topic, sign: Sign, meals: Small }

fn Item.number(self) -> Text {
  if @topic is :only { "" } else { "{@sign.text}{@meals}" }
}

fn Item.restates(self) -> Bool { @topic is :only or @sign is :equals }

// Writes an amendment in any layout, and gives the line that each item is on.
fn lay_out(items: [Item]) -> (Text, List<Int>) {
  var text = "AMD A7 1", lines = List<Int>(), previous: Place? = none
  for item in items {
    if previous != item.place or item.topic is :figure or Sim.below(2) == 1 {
      if previous?.leg != item.place.leg or Sim.below(3) == 2 {
        text.add("\n{item.place.leg}{sim.one_of(["", " NEW"])}")
      }

      text.add("\n{item.place.name}")
    }

    text.add(" {item.topic.word} {item.number()}")
    lines.push(text.lines().size)
    previous = item.place
  }

  ("{text}\nEND", lines)
}

test "an amendment is refused just when it restates a cabin and gives it a bare change" (
  drawn: [Item; 8],
  style: AmendmentStyle,
) {
  var items = List<Item>()
  for item in drawn {
    // A count that's given twice is refused for that.
    if items.any(other => (other.place, other.topic) == (item.place, item.topic)) { continue }
    items.push(item)
    (message, lines) = lay_out(items)
    doubtful = items.find_where(given => {
      style is :changes
        and given.sign is :bare
        and given.topic is not :only
        and items.any(other => other.place == given.place and other.restates())
    })

    profile = airline(:included, style)
    if doubtful is some(at) {
      expect read_amendment(profile, "A7", message) fails Refusal(refusal)
        and refusal == Refusal { problem: :bare_number, line: lines[at], word: items[at].number() }
    } else {
      expect read_amendment(profile, "A7", message).number == 1
    }
  }
}
