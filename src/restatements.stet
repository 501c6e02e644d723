// Finds where each leg's counts start afresh. Replaying from there costs nothing for each
// restatement, where setting the counts to 0 would visit every cabin each time.
import ./inbox { Amendment, Inbox, copies_differ }
import ./slots { Leg }

// The numbers of the last undisputed amendments that give all of a leg's meals.
pub data Restatements {
  // Or 0 if none gives the whole order.
  whole_order: Size,
  legs: Map<Leg, Size>,
}

// Returns 0 if the leg has never been restated.
pub fn Restatements.last(self, leg: Leg) -> Size { max(@whole_order, @legs.get(leg) else 0) }

pub fn Restatements.of(amendments: [Amendment], inbox: Inbox) -> Restatements {
  var whole_order: Size = 0, legs = Map<Leg, Size>()
  for amendment in amendments {
    if inbox.disputed.has(amendment.number) { continue }
    if amendment.is_whole_order { whole_order = max(whole_order, amendment.number) }
    for leg, _ in amendment.marks { legs[leg] = max(legs.get(leg) else 0, amendment.number) }
  }

  Restatements { whole_order, legs }
}
