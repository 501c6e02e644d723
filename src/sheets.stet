// Adds up a confirmation's trays by the day, for the cooks.
import time
import ./confirmations { CabinLine, Confirmation, place_in_leg }
import ./profile { Profile }
import ./slots { Cabin, Slot }
import ./trays { Reason, Special, Trays }

// One cabin at one service, over all of a date's legs.
pub data Batch { date: time.Date, service: Text, cabin: Cabin }

// A held batch has no figures, since the cooks would take a part of the day's trays for all of
// them.
pub type BatchOutcome = confirmed(Trays) | held(Reason)

pub data SheetLine { batch: Batch, outcome: BatchOutcome }

pub data Sheet {
  // These three are the confirmation's.
  reference: Text,
  through: Size,
  is_complete: Bool,
  // By date, and then in the profile's order, with the crew last. A batch has no line if all of its
  // cabins are confirmed at 0.
  lines: List<SheetLine>,
}

pub fn Sheet.of(profile: Profile, confirmation: Confirmation) -> Sheet {
  // A lost amendment may have added a leg on any date, so it holds a batch even if each of the
  // cabins in hand has been restated.
  awaits_amendment = confirmation.awaits_amendment()
  batches =
    confirmation.cabins.filter(line => needs_a_line(line)).group_by(line => batch_of(line.slot))
  lines = batches.map((batch, cabins) => SheetLine {
    batch,
    outcome: if awaits_amendment { :held(:missing_amendment) } else { add_up(cabins) },
  })

  Sheet {
    reference: confirmation.reference,
    through: confirmation.through,
    is_complete: confirmation.is_complete(),
    lines: lines.sorted_by(line => {
      (line.batch.date, place_in_leg(profile, line.batch.service, line.batch.cabin))
    }),
  }
}

fn needs_a_line(line: CabinLine) -> Bool {
  match line.outcome {
    :confirmed(trays) => trays.total > 0
    :held(_) => true
  }
}

fn batch_of(slot: Slot) -> Batch {
  Batch { date: slot.leg.date, service: slot.service, cabin: slot.cabin }
}

fn add_up(cabins: [CabinLine]) -> BatchOutcome {
  var total = 0, ordinary = 0, by_code = Map<Text, Size>(), reasons = List<Reason>()
  for line in cabins {
    match line.outcome {
      :held(hold) => reasons.push(hold.reason)
      :confirmed(trays) => {
        total += trays.total
        ordinary += trays.ordinary
        for special in trays.specials { by_code.get_or_insert(special.code, 0) += special.trays }
      }
    }
  }

  if reasons.min_by(reason => Int(reason)) is some(first) { return :held(first) }
  specials = by_code.map((code, trays) => Special { code, trays })
  :confirmed(Trays { total, ordinary, specials: specials.sorted_by(special => special.code[..]) })
}
