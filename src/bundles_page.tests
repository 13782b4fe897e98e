// Bundles, as the page shows them.
import test_tabs { css }
import server/scenarios { wait }
import ./main { play }
import ./scenes { bundled_repair, check_in, new_repair }
import ./screens { asking, bundle_heads, bundle_note, figures, fill_in_bundled_step }

with scenarios, test_tabs

test "both sides see a bundle's steps under its name, its total and the ceiling that it needs" {
  play(() => {
    repair = bundled_repair()
    for tab in [repair.customers_tab(), repair.technicians_tab()] {
      expect bundle_heads(tab) == ["New screen", "Waiting for a ceiling of $270.00", "$230.00"]
      expect tab.texts(css(".bundle .step strong")) == ["Order screen", "Fit screen"]
      expect tab.texts(css(".step .stage")) == [
        "Finished",
        "Waiting with its bundle",
        "Waiting with its bundle",
        "Waiting for a ceiling of $280.00",
      ]
    }

    repair.set_cost(1, 80)
    tab = repair.customers_tab()
    expect bundle_heads(tab) == ["New screen", "$160.00"]
    expect tab.is_visible("Waiting for a ceiling of $210.00")
  })
}

test "the prompt names a bundle in place of its steps" {
  play(() => {
    tab = bundled_repair().customers_tab()
    expect tab.is_visible("3 steps are waiting for you")
      and tab.is_visible(asking("“New screen” and “Cleaning”", "$80.00"))
    tab.click("Raise to $280.00")
    expect figures(tab) == ["$40.00", "$40.00", "$280.00", "$280.00"]
  })
}

test "two bundles with one name are shown and named apart" {
  play(() => {
    repair = new_repair(0)
    for _ in 0..2 { repair.add_bundle("Kit", [("Nut", 1), ("Bolt", 2)]) }
    tab = repair.customers_tab()
    expect tab.is_visible(asking("“Kit” and “Kit”", "$6.00"))
    expect bundle_heads(tab) == [
      "Kit", "Waiting for a ceiling of $3.00", "$3.00",
      "Kit", "Waiting for a ceiling of $6.00", "$3.00",
    ]
  })
}

test "a technician withdraws the rest of a started bundle" {
  play(() => {
    repair = bundled_repair()
    repair.set_ceiling(280)
    tab = repair.technicians_tab()
    for button in ["Start Order screen", "Withdraw New screen", "Withdraw them"] {
      tab.click(button)
    }

    expect repair.stages() == [:finished, :started, :withdrawn, :cleared]
    expect bundle_heads(tab) == ["New screen", "$150.00"]
      and not tab.is_visible("Withdraw New screen")
    deeds = tab.texts(css(".deed"))
    expect deeds[0] == "You withdrew the bundle “New screen” at $80.00"
    expect deeds.has("You added the bundle “New screen” for $230.00")
  })
}

test "a technician adds a bundle from suggestions, and sees its total and whether it fits" {
  play(() => {
    earlier = bundled_repair()
    repair = check_in(earlier.customer, earlier.technician, "MacBook", 200)
    tab = repair.technicians_tab()
    tab.click("Add a bundle")
    tab.type("Bundle name", "Display")
    tab.type("Step 1", "screen")
    expect tab.texts(css("[role=option] b")) == ["$80.00", "$150.00"]
    tab.click(css("[role=option] b", text: "$150.00"))
    expect bundle_note(tab) == "$150.00 so far." and not tab.is_visible("Remove step 1")
    fill_in_bundled_step(tab, 2, "Hinge", "50")
    expect bundle_note(tab) == "$200.00 in all. It fits, with $0.00 to spare."

    tab.click("Another step")
    expect tab.is_focused("Step 3")
    fill_in_bundled_step(tab, 3, "Cable", "12.50")
    tab.type("Why step 3 is needed (optional)", "It's frayed.")
    expect bundle_note(tab) == "$212.50 in all. It's $12.50 over the ceiling, so it will wait."
    tab.click("Remove step 2")
    expect bundle_note(tab) == "$162.50 in all. It fits, with $37.50 to spare."

    tab.set_network(each(:ok, :lost_request(1), :lost_reply(1), :repeat(5s)))
    tab.click("Add bundle")
    wait(45s)
    expect repair.shown().plan.steps.map(it => "{it.item_name()}: {it.title} {it.cost} {it.reason}")
      == ["Display: Order screen 150.00 ", "Display: Cable 12.50 It's frayed."]
    tab.click("Add a bundle")
    expect tab.value("Bundle name") == ""
      and tab.value("Step 1") == ""
      and tab.value("Cost 2") == ""
  })
}

test "a bundle's form says what's wrong, keeps what was typed, and stops at 20 steps" {
  play(() => {
    repair = bundled_repair()
    tab = repair.technicians_tab()
    tab.click("Add a bundle")
    tab.type("Bundle name", " ")
    fill_in_bundled_step(tab, 1, "Nut", "1")
    fill_in_bundled_step(tab, 2, "Bolt", "100000.01")
    tab.click("Add bundle")
    expect tab.texts(css(".field-error"))
      == ["Name the bundle, in up to 100 characters.", "Enter an amount from $0 to $100,000."]
    expect tab.value("Step 1") == "Nut" and repair.stages().size == 4

    tab.type("Bundle name", "Kit")
    tab.type("Cost 2", "1")
    for number in 3..=20 {
      tab.click("Another step")
      fill_in_bundled_step(tab, number, "Washer", "1")
    }

    expect tab.is_disabled("Another step")
    expect bundle_note(tab) == "$20.00 in all. It will wait behind the steps that are waiting."
    tab.click("Add bundle")
    expect repair.stages().size == 24
  })
}
