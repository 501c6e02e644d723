// Tells the legs that the airline has ordered from those that may be a slip of its typing.
import ./inbox { Amendment, copies_differ }
import ./slots { Instructions, Leg }

// The order lists the leg, or an undisputed amendment marks it NEW, whatever its number.
pub spec fn is_ordered(order: Instructions, amendments: [Amendment], leg: Leg) -> Bool {
  (any slot, _ in order { slot.leg == leg }) or any amendment in amendments {
    amendment.new_legs.has(leg) and not copies_differ(amendments, amendment.number)
  }
}
