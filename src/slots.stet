// Says which meals a count is about.
import time
import ./tally { Instruction }

// A flight's number has its airline's code and no leading zeros, so a leg has only one spelling.
pub data Leg { date: time.Date, flight: Text, origin: Text, destination: Text }

// A confirmation lists legs in the order of these fields.
pub Leg is Ordered

// The crew is ordered for like a cabin, and is never part of one.
pub type Cabin = passengers(Text) | crew

// One cabin at one service on one leg.
pub data Slot { leg: Leg, service: Text, cabin: Cabin }

// All that an order or an amendment says about meals.
pub type Instructions = Map<Slot, Instruction>

// Whether the message gives the leg meals.
pub spec fn lists(instructions: Instructions, leg: Leg) -> Bool {
  any slot, _ in instructions { slot.leg == leg }
}

pub fn legs_of(instructions: Instructions) -> Set<Leg> {
  claim every leg: Leg { result.has(leg) == lists(instructions, leg) }

  var legs = Set<Leg>()
  for slot, _ in instructions {
    invariant every leg: Leg {
      legs.has(leg) == any done, _ in instructions { not _rest.has(done) and done.leg == leg }
    }

    legs.add(slot.leg)
  }

  legs
}
