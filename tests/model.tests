// Sends generated orders as text, and compares the whole of each confirmation and sheet with those
// of the plain models in model/.
import sim
import ../src/profile { AmendmentStyle, Profile }
import ../src/samples { airline }
import ../src/trays { SpecialRule }
import ./helpers { confirmed, sheet_for }
import ./model/confirmation { Model }
import ./model/messages {
  Fate, Marks, Message, Place, Sent, Telex, deliver, says_nothing, zero_line,
}
import ./model/sheet { sheet_from }

fn compare_with_model(
  drawn: [Place],
  drawn_order: Message,
  sent: [Sent],
  rule: SpecialRule,
  style: AmendmentStyle,
) {
  var places = List<Place>()
  for place in drawn { places.push_unique(place) }
  order =
    Telex { kind: :order, message: drawn_order, marks: Marks {} }.sendable(places, :replacements)
  profile = Profile { ..airline(rule, style), cabins: ["Y", "J"] }
  order_text = order.text("ORDER A7", places)

  // A loss hides what came before it, so the kitchen asks after each amendment.
  var model = Model.new(places, order)
  expect confirmed(order_text, [], profile) == model.text(rule)
  expect sheet_for(order_text, [], profile) == sheet_from(model.text(rule))
  for at, amendment in sent {
    model.amend(amendment.copies(places, style), style)
    mailbox = deliver(places, sent[..at + 1], style)
    sent_through = if amendment.fate is :lost { at + 1 } else { Sim.below(at + 2) }
    expect confirmed(order_text, mailbox, profile, u32(sent_through)) == model.text(rule)
    expect sheet_for(order_text, mailbox, profile, u32(sent_through))
      == sheet_from(model.text(rule))
  }
}

test "a confirmation agrees with a plain model" (
  places: [Place; 4],
  order: Message,
  sent: List<Sent>,
  rule: SpecialRule,
  style: AmendmentStyle,
) {
  // FULL and CANCEL cut a count's history short, so they have a test of their own.
  unmarked = sent.map(amendment => {
    fate: Fate = if amendment.fate is :remarked_copy(_) { :arrives } else { amendment.fate }
    Sent { ..amendment, marks: none, fate }
  })

  compare_with_model(places, order, unmarked, rule, style)
}

test "a confirmation agrees with the model when legs are restated and cancelled" (
  places: [Place; 4],
  order: Message,
  sent: List<Sent>,
  rule: SpecialRule,
  style: AmendmentStyle,
) {
  compare_with_model(places, order, sent, rule, style)
}

// Few of the orders above have two legs of one day with the same cabin, or are free of losses and
// stray legs.
test "a sheet agrees with the model when its legs share their cabins" (
  drawn: [Place; 4],
  order: Message,
  sent: List<Sent>,
  rule: SpecialRule,
  style: AmendmentStyle,
  orders_every_leg: Bool,
) {
  places = drawn.map(place => Place { ..drawn[0], leg: place.leg })
  arrived = sent.map(amendment => Sent { ..amendment, fate: :arrives })
  var listed = order
  for edit line in listed {
    if orders_every_leg and says_nothing(line) { line = zero_line }
  }

  compare_with_model(places, listed, arrived, rule, style)
}
