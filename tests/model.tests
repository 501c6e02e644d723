// Writes generated orders as text, and compares their confirmations with a plain model's. There are
// few cabins, meals and numbers, so that messages often overlap, repeat and leave gaps.
import sim
import ../mealorders { confirm, write_confirmation }
import ../src/profile { AmendmentStyle }
import ../src/samples { airline }
import ../src/trays { SpecialRule }

type Small = Int where 0 <= it <= 6
type Sign = bare | equals | plus | minus
type Count { sign: Sign, meals: Small }
type Line { figure: Count?, kosher: Count?, vegetarian: Count?, is_only: Bool }
type Message { business: Line?, crew: Line? }

// What becomes of an amendment on its way.
type Fate = arrives | arrives_twice | lost | garbled_copy
type Sent { message: Message, fate: Fate }

fn count_text(code: Str, given: Count?, is_order: Bool) -> Text {
  count = given else return ""
  sign = match count.sign {
    _ if is_order => ""
    :bare => ""
    :equals => "="
    :plus => "+"
    :minus => "-"
  }

  " {code} {sign}{count.meals}"
}

fn line_text(cabin: Str, given: Line?, is_order: Bool) -> Text {
  line = given else return ""
  counts = count_text("", line.figure, is_order)
    + count_text("KSML", line.kosher, is_order)
    + count_text("VGML", line.vegetarian, is_order)
    + if line.is_only { " ONLY" } else { "" }

  if counts.is_empty() { "" } else { "DIN {cabin}{counts}\n" }
}

fn message_text(heading: Str, message: Message) -> Text {
  is_order = heading.starts_with("ORDER")
  lines = line_text("J", message.business, is_order) + line_text("CREW", message.crew, is_order)
  "{heading}\nQX417/08JAN27 LHR-JFK\n{lines}END"
}

// A cabin's figure, its kosher and vegetarian meals, and its other special meals, where known.
type Cabin { counts: List<Int?> = [0, 0, 0, 0], is_mentioned: Bool = false }

fn Cabin.receive(edit self, given: Line?, is_order: Bool, style: AmendmentStyle) {
  line = given else return
  counts: List<Count?> = [line.figure, line.kosher, line.vegetarian, none]
  if line.is_only or counts.any(count => count is not none) { @is_mentioned = true }
  for at, entry in counts {
    if entry is some(count) {
      if is_order or count.sign is :equals or (count.sign is :bare and style is :replacements) {
        @counts[at] = count.meals
      } else if @counts[at] is some(had) {
        now = if count.sign is :minus { had - count.meals } else { had + count.meals }
        @counts[at] = if now < 0 { none } else { now }
      }
    } else if line.is_only and at > 0 {
      @counts[at] = 0
    }
  }
}

// Returns none if the cabin can't be confirmed.
fn Cabin.trays(self, rule: SpecialRule) -> Text? {
  [some(figure), some(kosher), some(vegetarian), some(_)] = @counts else return none
  total = if rule is :included { figure } else { figure + kosher + vegetarian }
  if total < kosher + vegetarian { return none }

  var text = "TOTAL {total} ORDINARY {total - kosher - vegetarian}"
  if kosher > 0 { text.add(" KSML {kosher}") }
  if vegetarian > 0 { text.add(" VGML {vegetarian}") }
  text
}

test "a confirmation agrees with a plain model" (
  order: Message,
  sent: List<Sent>,
  rule: SpecialRule,
  style: AmendmentStyle,
) {
  var business = Cabin {}, crew = Cabin {}, mailbox = List<Text>()
  business.receive(order.business, true, style)
  crew.receive(order.crew, true, style)

  for at, amendment in sent {
    text = message_text("AMD A7 {at + 1}", amendment.message)
    copies: List<Text> = match amendment.fate {
      :arrives => [text]
      :arrives_twice => [text, text.lower_ascii()]
      :lost => []
      :garbled_copy => [text, text.replace("END", "BRK F 1\nEND")]
    }

    for message in copies { mailbox.insert(Sim.below(mailbox.size + 1), message) }
    if amendment.fate is not :lost {
      business.receive(amendment.message.business, false, style)
      crew.receive(amendment.message.crew, false, style)
    }

    if amendment.fate is :lost | :garbled_copy {
      business.counts = [none, none, none, none]
      crew.counts = [none, none, none, none]
    }
  }

  confirmation =
    confirm(airline(rule, style), message_text("ORDER A7", order), mailbox, u32(sent.size))
  lines = write_confirmation(confirmation).lines().map(line => Text(line))
  var is_complete = sent.all(amendment => amendment.fate is :arrives | :arrives_twice)
  for (name, cabin) in [("J", business), ("CREW", crew)] {
    found = lines.filter_map(line => line.strip_prefix("DIN {name} ").map(rest => Text(rest)))
    if not cabin.is_mentioned {
      expect found.is_empty()
    } else if cabin.trays(rule) is some(trays) {
      expect found == [trays]
    } else {
      expect found.size == 1 and found[0].starts_with("HELD")
      is_complete = false
    }
  }

  expect lines[0].ends_with(" COMPLETE") == is_complete
  for at, amendment in sent {
    expect confirmation.missing.any(gap => gap.first <= at + 1 <= gap.last)
      == (amendment.fate is :lost)
    expect confirmation.disputed.has(at + 1) == (amendment.fate is :garbled_copy)
  }
}
