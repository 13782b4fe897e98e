// Turning work down through the page, and the warnings about half-done bundles.
import test_tabs { BrowserTab, css }
import server/scenarios { becomes_true, wait }
import ./main { play }
import ./scenes { bundled_repair, new_repair }
import ./screens { bundle_heads, figures, is_asked }

with scenarios, test_tabs

fn half_done(name: Str, bill: Str) -> Text {
  "“{name}” would be left half done, with {bill} to pay for it."
}

// Types a ceiling in its dialog, and returns the warnings.
fn try_ceiling(tab: BrowserTab, ceiling: Str) -> List<Text> {
  tab.type("Fix it up to", ceiling)
  tab.texts(css("dialog .alert"))
}

test "a customer is told what will be cleared, and turns down a bundle once, whatever the network" {
  play(() => {
    repair = bundled_repair()
    tab = repair.customers_tab()
    expect not tab.is_visible("Turn down Diagnosis")
      and not tab.is_visible("Turn down Order screen")
    tab.click("Turn down New screen")
    tab.click("Keep it")
    expect repair.stages()[1] is :waiting

    tab.click("Turn down New screen")
    expect is_asked(tab, "“Cleaning” will then be cleared.") and not is_asked(tab, "half done")
    tab.set_network(each(:ok, :lost_request(1), :lost_reply(1), :repeat(5s)))
    tab.click("Turn down $230.00")
    wait(45s)
    expect figures(tab) == ["$40.00", "$40.00", "$50.00", "$200.00"]
    expect tab.texts(css(".bundle .stage")) == ["Turned down, no charge", "Turned down, no charge"]
    expect tab.texts(css(".deed"))[..2]
      == ["You turned down “New screen” at $230.00", "tom added “Cleaning” for $10.00"]
    expect not tab.screen().contains("already been turned down")
  })
}

test "work is only turned down as it was when the customer was asked" {
  play(() => {
    repair = bundled_repair()
    repair.set_ceiling(280)
    tab = repair.customers_tab()
    tab.click("Turn down New screen")
    expect is_asked(tab, "That clears no other step.")
    news = match each(0..3) {
      0 => {
        repair.start(1)
        "started"
      }
      1 => {
        repair.set_cost(1, 80)
        "lowered to $80.00"
      }
      else => {
        repair.withdraw_bundle(1)
        "withdrawn"
      }
    }

    wait(15s)
    tab.click("Turn down $230.00")
    expect becomes_true(5s, () => tab.screen().contains("“Order screen” has just been {news}"))
    expect not repair.stages().has(:turned_down)
  })
}

test "a customer whose step is started while they're being asked is told why it's too late" {
  play(() => {
    repair = new_repair(100)
    repair.add("Fan", 30)
    tab = repair.customers_tab()
    tab.click("Turn down Fan")
    repair.start(0)
    wait(15s)
    tab.click("Turn down $30.00")
    expect tab.screen().contains("“Fan” has just been started, so nothing has been turned down.")
  })
}

test "an open question keeps up with which steps would be cleared" {
  play(() => {
    repair = bundled_repair()
    tab = repair.customers_tab()
    tab.click("Turn down New screen")
    repair.add("Used screen", 150)
    repair.add("Polish", 0.01)
    expect becomes_true(
      15s,
      () => is_asked(tab, "“Cleaning” and “Used screen” will then be cleared."),
    )
    tab.click("Turn down $230.00")
    expect repair.stages()[3..] == [:cleared, :cleared, :waiting]
  })
}

test "a customer is warned before a ceiling or a turn-down leaves a bundle half done" {
  play(() => {
    repair = bundled_repair()
    repair.set_ceiling(280)
    repair.start(1)
    expect repair.set_ceiling(189.99) fails e and e.message.contains("already started $190.00")

    (tab, warning) = (repair.customers_tab(), half_done("New screen", "$150.00"))
    tab.click("Change ceiling")
    expect try_ceiling(tab, "270") == []
    expect try_ceiling(tab, "200") == [warning]
    tab.click("Set ceiling")
    expect repair.stages() == [:finished, :started, :waiting, :waiting]

    // The rest of it is already waiting, so no ceiling sets it back.
    tab.click("Change ceiling")
    for ceiling in ["190", "269.99", "270"] { expect try_ceiling(tab, ceiling) == [] }
    tab.click("Cancel")
    tab.click("Turn down Cleaning")
    expect not is_asked(tab, "half done")
    tab.click("Keep it")
    tab.click("Stop the job")
    expect is_asked(tab, warning)
    tab.click("Keep going")

    tab.click("Turn down New screen")
    expect is_asked(tab, "Turn down the rest of “New screen”?") and is_asked(tab, warning)
    tab.click("Turn down $80.00")
    expect repair.stages() == [:finished, :started, :turned_down, :cleared]
    expect figures(tab) == ["$40.00", "$190.00", "$200.00", "$200.00"]
    expect bundle_heads(tab) == ["New screen", "$150.00"]
    tab.click("Stop the job")
    expect not is_asked(tab, "half done")
  })
}

test "turning down a step makes room for a bundle, which a stop then leaves half done" {
  play(() => {
    repair = new_repair(300)
    repair.add("Fan", 30)
    repair.add_bundle("Recovery", [("Image disk", 100), ("New disk", 90), ("Restore", 60)])
    repair.start(1)
    repair.set_ceiling(250)
    expect repair.stages() == [:cleared, :started, :waiting, :waiting]

    tab = repair.customers_tab()
    tab.click("Turn down Fan")
    expect is_asked(tab, "“New disk” and “Restore” will then be cleared.")
    expect not is_asked(tab, "half done")
    tab.click("Turn down $30.00")
    expect figures(tab) == ["$0.00", "$100.00", "$250.00", "$250.00"]

    tab.click("Stop the job")
    expect is_asked(tab, half_done("Recovery", "$100.00"))
    tab.click("Stop at $100.00")
    expect tab.texts(css(".step .stage")) == [
      "Turned down, no charge",
      "Started",
      "Never started, no charge",
      "Never started, no charge",
    ]
  })
}

test "each half-done bundle is named, even if it was begun for free, and no unstarted one is" {
  play(() => {
    repair = new_repair(100)
    for name in ["Hinges", "Keys", "Ports"] { repair.add_bundle(name, [("Look", 0), ("Fix", 20)]) }
    repair.complete(0)
    repair.start(4)
    tab = repair.customers_tab()
    tab.click("Change ceiling")
    expect try_ceiling(tab, "0") == [half_done("Hinges", "$0.00"), half_done("Ports", "$0.00")]
  })
}
