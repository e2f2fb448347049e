// The loads that the page's tests type into the ticket's form. Their figures are for Tank 101, and
// their seals follow the samples unless they say otherwise.
import test_tabs { BrowserTab }

pub data TypedGauge { feet: Text, inches: Text, fraction: Text, temperature: Text }

pub data Load {
  opening: TypedGauge,
  sediment: Text,
  closing: TypedGauge,
  removed: Text = "48110",
  fitted: Text = "48111",
  other_entries: List<(Text, Text)> = [],  // Each is a field's label, and what's typed there.
}

// This has the readings of the example "An ordinary load", and comes to 154.63 barrels.
pub const example_load = Load {
  opening: TypedGauge { feet: "12", inches: "7", fraction: "¼", temperature: "72" },
  sediment: "0.35",
  closing: TypedGauge { feet: "1", inches: "5", fraction: "½", temperature: "68" },
}

// This is fixtures.first_load, whose seals suit an empty book. It comes to 154.88 barrels.
pub const empty_book_load = Load {
  opening: TypedGauge { feet: "12", inches: "7", fraction: "0", temperature: "72" },
  sediment: "0.35",
  closing: TypedGauge { feet: "1", inches: "5", fraction: "0", temperature: "68" },
  removed: "48101",
  fitted: "48104",
}

// This cools by 39 °F, so its two factors are far apart. It's 194.84 × 0.9905, which is 192.99,
// less 20.05 × 1.0089, which is 20.23, and comes to 172.07 barrels.
pub const cooling_load = Load {
  opening: TypedGauge { feet: "14", inches: "0", fraction: "¼", temperature: "80" },
  sediment: ".4",
  closing: TypedGauge { feet: "1", inches: "6", fraction: "½", temperature: "41" },
}

// Every one of these readings is odd beside those on ticket 1009, but none is refused.
pub const odd_load = Load {
  opening: TypedGauge { feet: "1", inches: "3", fraction: "¾", temperature: "-20" },
  sediment: "0,95",
  closing: TypedGauge { feet: "0", inches: "5", fraction: "¼", temperature: "41" },
  removed: "x-007",
  fitted: "48 111",
  other_entries: [
    ("Why does the seal differ?", "The valve was repacked."),
    ("Date", "2027-02-17"),
    ("Remarks, if any", "The gate was <open> & unlocked."),
  ],
}

// The odd load's 63 quarter inches are 17.07 barrels, and the tank was left with 66, or 17.89.
pub const odd_comparison: List<Text> = [
  "Date 2027-02-18 → 2027-02-17 1 day earlier This is dated before the previous ticket.",
  "Depth 1 ft 4½ in → 1 ft 3¾ in -0.82 bbl The tank is lower than it was left. Did it cool, was water drained, or is oil missing?",
  "Temperature 63 °F → -20 °F -83 °F That's a swing of more than 25 °F. Check the thermometer.",
  "Sediment 0.30% → 0.95% +0.65 points Sediment is up by more than 0.50 points. Check the separator.",
  "Seal 48110 → X007 differs This isn't the seal that was left on the valve.",
]

pub fn fill_in(tab: BrowserTab, load: Load) {
  fill_in_gauge(tab, "Opening", load.opening)
  tab.type("Sediment and water, %", load.sediment)
  fill_in_gauge(tab, "Closing", load.closing)
  tab.type("Seal removed", load.removed)
  tab.type("Seal fitted", load.fitted)
  tab.type("Pumper", "Ada")
  tab.type("Driver", "Bo")
  for (label, text) in load.other_entries { tab.type(label, text) }
}

fn fill_in_gauge(tab: BrowserTab, name: Str, gauge: TypedGauge) {
  tab.type("{name} feet", gauge.feet)
  tab.type("{name} inches", gauge.inches)
  tab.type("{name} fraction", gauge.fraction)
  tab.type("{name} temp. °F", gauge.temperature)
}
