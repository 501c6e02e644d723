// Finds where each leg's counts start afresh. Replaying from there costs nothing for each
// restatement, where setting the counts to 0 would visit every cabin each time.
import ./inbox { Amendment, Inbox, copies_differ, is_highest }
import ./leg_numbers { LegNumbers }
import ./slots { Leg }

// The numbers of the last undisputed amendments that give all of a leg's meals.
pub data Restatements {
  // Or 0 if none gives the whole order.
  whole_order: Size,
  legs: LegNumbers,
}

// Returns 0 if the leg has never been restated.
pub fn Restatements.last(self, leg: Leg) -> Size { max(@whole_order, @legs.of(leg)) }

pub spec fn Restatements.describes(self, amendments: [Amendment]) -> Bool {
  is_last_whole_order(@whole_order, amendments) and every leg: Leg {
    is_highest(
      @last(leg),
      amendments,
      amendment => amendment.restates(leg) and not copies_differ(amendments, amendment.number),
    )
  }
}

pub spec fn is_last_whole_order(number: Int, amendments: [Amendment]) -> Bool {
  is_highest(
    number,
    amendments,
    amendment => amendment.is_whole_order and not copies_differ(amendments, amendment.number),
  )
}

pub fn Restatements.of(amendments: [Amendment], inbox: Inbox) -> Restatements {
  proved require inbox.describes(amendments)
  claim result.describes(amendments)

  var whole_order: Size = 0, legs = LegNumbers {}
  for at, amendment in amendments {
    invariant is_highest(
      whole_order,
      amendments[..at],
      done => done.is_whole_order and not copies_differ(amendments, done.number),
    )
    invariant every leg: Leg {
      is_highest(
        legs.of(leg),
        amendments[..at],
        done => done.marks.has(leg) and not copies_differ(amendments, done.number),
      )
    }

    if inbox.disputed.has(amendment.number) { continue }
    if amendment.is_whole_order { whole_order = max(whole_order, amendment.number) }
    legs.raise(amendment.marks.keys(), amendment.number)
  }

  Restatements { whole_order, legs }
}
