// Keeps, for each leg, the highest number of an amendment that says a certain thing about it.
import ./slots { Leg }

pub data LegNumbers { highest: Map<Leg, Size> = Map() }

pub fn LegNumbers.of(self, leg: Leg) -> Size { @highest.get(leg) else 0 }

pub fn LegNumbers.raise(edit self, legs: [Leg], number: Size) {
  claim every leg: Leg {
    @highest.has(leg) == ((old @highest).has(leg) or legs.has(leg))
  }

  claim every leg: Leg {
    @of(leg) == if legs.has(leg) { max((old self).of(leg), number) } else { (old self).of(leg) }
  }

  for leg in legs { @highest[leg] = max(@of(leg), number) }
}
