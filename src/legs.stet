// Tells the legs that the airline has ordered from those that may be a slip of its typing.
import ./inbox { Amendment, Inbox, copies_differ }
import ./slots { Instructions, Leg, legs_of, lists }

// The order lists the leg, or an undisputed amendment marks it NEW, whatever its number.
pub spec fn is_ordered(order: Instructions, amendments: [Amendment], leg: Leg) -> Bool {
  lists(order, leg) or any amendment in amendments {
    amendment.new_legs.has(leg) and not copies_differ(amendments, amendment.number)
  }
}

pub fn ordered_legs(order: Instructions, amendments: [Amendment], inbox: Inbox) -> Set<Leg> {
  proved require inbox.describes(amendments)
  claim every leg: Leg { result.has(leg) == is_ordered(order, amendments, leg) }

  var legs = legs_of(order)
  for at, amendment in amendments {
    invariant every leg: Leg {
      legs.has(leg)
        == (lists(order, leg) or any i in 0..at {
          amendments[i].new_legs.has(leg) and not copies_differ(amendments, amendments[i].number)
        })
    }

    if not inbox.disputed.has(amendment.number) { legs.add_all(amendment.new_legs) }
  }

  legs
}
