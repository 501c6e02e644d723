// Writes a confirmation or a sheet as the text that README.md shows. It's all in upper case,
// however the profile spells its codes.
import ./cancellations { CancelStatus, Cancellation }
import ./confirmations { CabinLine, Confirmation }
import ./counts { Count }
import ./sheets { Sheet, SheetLine }
import ./slots { Cabin, Leg }
import ./trays { Hold, Reason, SpecialRule, Trays }
import ./words { write_date }

pub fn write(confirmation: Confirmation) -> Text {
  var lines: List<Text> = [
    heading("CONFIRM", confirmation.reference, confirmation.through, confirmation.is_complete()),
  ]

  for gap in confirmation.missing {
    numbers = if gap.first == gap.last { "{gap.first}" } else { "{gap.first}-{gap.last}" }
    lines.push("MISSING AMD {numbers}{loss_ending(confirmation, gap.last)}")
  }

  for number in confirmation.disputed {
    lines.push("DISPUTED AMD {number}{loss_ending(confirmation, number)}")
  }

  // Both lists are in order of legs, and a leg may be in either or both.
  var waiting = confirmation.cancellations[..]
  for cabins in confirmation.cabins.chunks_by(line => line.slot.leg) {
    leg = cabins[0].slot.leg
    due = waiting.partition_point(cancellation => cancellation.leg <= leg)
    for cancellation in waiting[..due] { lines.push(cancellation_text(cancellation)) }
    if due == 0 or waiting[due - 1].leg != leg { lines.push(leg_text(leg)) }
    waiting = waiting[due..]
    for line in cabins { lines.push(cabin_text(line, confirmation.special_rule)) }
  }

  for cancellation in waiting { lines.push(cancellation_text(cancellation)) }
  lines.push("END\n")
  lines.join("\n").upper_ascii()
}

pub fn write_sheet(sheet: Sheet) -> Text {
  var lines: List<Text> = [heading("SHEET", sheet.reference, sheet.through, sheet.is_complete)]
  for day in sheet.lines.chunks_by(line => line.batch.date) {
    lines.push(write_date(day[0].batch.date))
    for line in day { lines.push(batch_text(line)) }
  }

  lines.push("END\n")
  lines.join("\n").upper_ascii()
}

fn heading(title: Str, reference: Str, through: Size, is_complete: Bool) -> Text {
  covered = if through == 0 { "" } else { " THROUGH AMD {through}" }
  status = if is_complete { "COMPLETE" } else { "PARTIAL" }
  "{title} {reference}{covered} {status}"
}

fn loss_ending(confirmation: Confirmation, number: Int) -> Str {
  if confirmation.is_superseded(number) { " SUPERSEDED" } else { "" }
}

fn leg_text(leg: Leg) -> Text {
  "{leg.flight}/{write_date(leg.date)} {leg.origin}-{leg.destination}"
}

fn cancellation_text(cancellation: Cancellation) -> Text {
  "{leg_text(cancellation.leg)} {status_text(cancellation.status)}"
}

table status_text(status: CancelStatus) -> Str {
  :cancelled              => "CANCELLED"
  :held_missing_amendment => "CANCEL HELD (MISSING AMENDMENT)"
  :held_leg_not_ordered   => "CANCEL HELD (LEG NOT ORDERED)"
}

fn cabin_text(line: CabinLine, rule: SpecialRule) -> Text {
  counts = match line.outcome {
    :confirmed(trays) => trays_text(trays)
    :held(hold) => hold_text(hold, rule)
  }

  "{line.slot.service} {cabin_code(line.slot.cabin)} {counts}"
}

fn batch_text(line: SheetLine) -> Text {
  counts = match line.outcome {
    :confirmed(trays) => trays_text(trays)
    :held(reason) => "HELD ({reason_text(reason)})"
  }

  "{line.batch.service} {cabin_code(line.batch.cabin)} {counts}"
}

fn cabin_code(cabin: Cabin) -> Str {
  match cabin {
    :passengers(code) => code
    :crew => "CREW"
  }
}

fn trays_text(trays: Trays) -> Text {
  var text = "TOTAL {trays.total} ORDINARY {trays.ordinary}"
  for special in trays.specials { text.add(" {special.code} {special.trays}") }
  text
}

fn hold_text(hold: Hold, rule: SpecialRule) -> Text {
  var text = "HELD ({reason_text(hold.reason)}) {figure_name(rule)} {count_text(hold.figure)}"
  for special in hold.specials { text.add(" {special.code} {count_text(special.count)}") }
  if hold.may_have_other_specials { text.add(" OTHERS ?") }
  text
}

table reason_text(reason: Reason) -> Str {
  :missing_amendment => "MISSING AMENDMENT"
  :leg_not_ordered   => "LEG NOT ORDERED"
  :below_zero        => "BELOW ZERO"
  :may_be_a_repeat   => "MAY BE A REPEAT"
  :too_many_specials => "TOO MANY SPECIALS"
}

table figure_name(rule: SpecialRule) -> Str {
  :included => "TOTAL"
  :added    => "ORDINARY"
}

fn count_text(count: Count) -> Text {
  if count is :known(meals) { "{meals}" } else { "?" }
}
