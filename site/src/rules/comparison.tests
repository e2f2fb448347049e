import ./fixtures { accepted, march, rejected }

// The previous run closed at 1 ft and 60 °F on March 1, with 0.40% sediment, and fitted seal B.
fn warned_of(now: Arrival) -> List<Text> {
  compare(accepted(:middle, "A", "B"), now)
    .filter(it => it.change?.warning is not none)
    .map(it => it.label)
}

test "each reading is compared with how the tank was left" {
  now = Arrival { day: march(9), depth: Depth(2, 0), temperature: 48, sediment: 0.55, seal: "B" }
  rows = compare(accepted(:middle, "A", "B"), now)
  expect rows.map(it => it.before) == ["2027-03-01", "1 ft 0 in", "60 °F", "0.40%", "B"]
  expect rows.map(it => it.change?.now else "")
    == ["2027-03-09", "2 ft 0 in", "48 °F", "0.55%", "B"]
  expect rows.map(it => it.change?.difference else "")
    == ["8 days later", "+20.22 bbl", "-12 °F", "+0.15 points", "matches"]
}

test "a rejected load left the tank at its opening depth" {
  expect compare(rejected(:middle, "A"), Arrival {})[1].before == "7 ft 0 in"
}

test "a warning begins just past each usual range" {
  usual = Arrival { day: march(1), depth: Depth(1, 0), temperature: 85, sediment: 0.90, seal: "B" }
  expect warned_of(usual).is_empty() and warned_of(Arrival {}).is_empty()
  expect warned_of(Arrival { day: march(1).plus_days(-1) }) == ["Date"]
  expect warned_of(Arrival { depth: Depth { quarters: 47 } }) == ["Depth"]
  expect warned_of(Arrival { temperature: 86 }) == ["Temperature"]
  expect warned_of(Arrival { temperature: 34 }) == ["Temperature"]
  expect warned_of(Arrival { sediment: 0.91 }) == ["Sediment"]
  expect warned_of(Arrival { seal: "A" }) == ["Seal"]
}

test "a fall has a minus sign, and no change has no sign" {
  previous = accepted(:middle, "A", "B")
  lower = Arrival {
    day: march(1).plus_days(-1),
    depth: Depth(0, 0),
    temperature: 59,
    sediment: 0.10,
    seal: "A",
  }

  expect compare(previous, lower).map(it => it.change?.difference else "")
    == ["1 day earlier", "-20.22 bbl", "-1 °F", "-0.30 points", "differs"]

  level = Arrival { day: march(1), depth: Depth(1, 0), temperature: 60, sediment: 0.40, seal: "B" }
  expect compare(previous, level).map(it => it.change?.difference else "")
    == ["same day", "0.00 bbl", "0 °F", "0.00 points", "matches"]
}
