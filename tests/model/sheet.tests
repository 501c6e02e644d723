// A plain model of a sheet, which does what the cooks did by hand, from the text of a confirmation.
import ./messages { cabins, services }

// The sheet shares the confirmation's first line, and shows no figure that a held cabin, a stray
// leg or a lost amendment could change.
pub fn sheet_from(confirmation: Str) -> Text {
  lines = confirmation.lines()
  has_loss = lines.any(line => {
    (line.starts_with("MISSING") or line.starts_with("DISPUTED"))
      and not line.ends_with("SUPERSEDED")
  })

  has_stray_leg = confirmation.contains("LEG NOT ORDERED")
  var text = lines[0].replace("CONFIRM", "SHEET") + "\n"
  for date in ["31DEC26", "08JAN27"] {
    var day = ""
    for service in services {
      for cabin in cabins {
        var found = List<Text>(), is_that_day = false
        for line in lines {
          if line.has('/') { is_that_day = line.contains(date) }
          if is_that_day and line.starts_with("{service} {cabin} ") { found.push(line) }
        }

        if day_text(found, has_loss, has_stray_leg) is some(counts) {
          day.add("{service} {cabin} {counts}\n")
        }
      }
    }

    if day != "" { text.add("{date}\n{day}") }
  }

  text + "END\n"
}

fn day_text(lines: [Text], has_loss: Bool, has_stray_leg: Bool) -> Text? {
  if lines.all(line => line.ends_with(" TOTAL 0 ORDINARY 0")) { return none }
  if has_loss { return "HELD (MISSING AMENDMENT)" }
  if has_stray_leg { return "HELD (LEG NOT ORDERED)" }
  for reason in ["BELOW ZERO", "MAY BE A REPEAT", "TOO MANY SPECIALS"] {
    if lines.any(line => line.contains(reason)) { return "HELD ({reason})" }
  }

  var text = "TOTAL {sum_of("TOTAL", lines)} ORDINARY {sum_of("ORDINARY", lines)}"
  for code in ["KSML", "VGML"] {
    if sum_of(code, lines) > 0 { text.add(" {code} {sum_of(code, lines)}") }
  }

  text
}

fn sum_of(name: Str, lines: [Text]) -> Int {
  lines.sum(line => {
    words = line.words().list()
    at = words.find(name) else return 0
    words[at + 1].to_int() else panic("a confirmed cabin has only numbers")
  })
}
