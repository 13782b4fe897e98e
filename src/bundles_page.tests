// Bundles, as the page shows them.
import test_tabs { BrowserTab, css }
import server/scenarios
import ./jobs { figures }
import ./main { play }
import ./scenes { bundled_repair, new_repair }

with scenarios, test_tabs

// Each bundle's name, then any ceiling that it waits for, then its total.
pub fn bundle_heads(tab: BrowserTab) -> List<Text> {
  tab.texts(css(".bundle h3, .bundle > header .stage, .bundle .total"))
}

test "both sides see a bundle's steps under its name, its total and the ceiling that it needs" {
  play(() => {
    repair = bundled_repair()
    for tab in [repair.customers_tab(), repair.technicians_tab()] {
      expect bundle_heads(tab) == ["New screen", "Waiting for a ceiling of $270.00", "$230.00"]
      expect tab.texts(css(".bundle .step strong")) == ["Order screen", "Fit screen"]
      expect tab.texts(css(".step .stage")) == [
        "Finished",
        "Waiting with its bundle",
        "Waiting with its bundle",
        "Waiting for a ceiling of $280.00",
      ]
    }

    repair.set_cost(1, 80)
    tab = repair.customers_tab()
    expect bundle_heads(tab) == ["New screen", "$160.00"]
    expect tab.is_visible("Waiting for a ceiling of $210.00")
  })
}

test "the prompt names a bundle in place of its steps" {
  play(() => {
    tab = bundled_repair().customers_tab()
    expect tab.is_visible("3 steps are waiting for you")
      and tab.is_visible("“New screen” and “Cleaning” would take the job $80.00 over your ceiling.")
    tab.click("Raise to $280.00")
    expect figures(tab) == ["$40.00", "$40.00", "$280.00", "$280.00"]
  })
}

test "two bundles with one name are shown and named apart" {
  play(() => {
    repair = new_repair(0)
    for _ in 0..2 { repair.add_bundle("Kit", [("Nut", 1), ("Bolt", 2)]) }
    tab = repair.customers_tab()
    expect tab.is_visible("“Kit” and “Kit” would take the job $6.00 over your ceiling.")
    expect bundle_heads(tab) == [
      "Kit", "Waiting for a ceiling of $3.00", "$3.00",
      "Kit", "Waiting for a ceiling of $6.00", "$3.00",
    ]
  })
}

test "a technician withdraws the rest of a started bundle" {
  play(() => {
    repair = bundled_repair()
    repair.set_ceiling(280)
    tab = repair.technicians_tab()
    for button in ["Start Order screen", "Withdraw New screen", "Withdraw them"] {
      tab.click(button)
    }

    expect repair.stages() == [:finished, :started, :withdrawn, :cleared]
    expect bundle_heads(tab) == ["New screen", "$150.00"]
      and not tab.is_visible("Withdraw New screen")
    deeds = tab.texts(css(".deed"))
    expect deeds[0] == "You withdrew the bundle “New screen” at $80.00"
    expect deeds.has("You added the bundle “New screen” for $230.00")
  })
}
