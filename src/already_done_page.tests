// Adding a step that's already done, through the page.
import test_tabs { css }
import server/scenarios { wait }
import ./main { play }
import ./scenes { diagnosed_repair }
import ./screens { entered, figures, fill_in_bundled_step, fill_in_step, step_note }

with scenarios, test_tabs

test "a technician adds a step as already done, and the next one is ordinary again" {
  play(() => {
    repair = diagnosed_repair()
    tab = repair.technicians_tab()
    expect not tab.is_checked("Already done")
    fill_in_step(tab, "Cleaning", "10", is_done: true)
    expect step_note(tab) == "The bill will come to $50.00."
    tab.click("Add step")
    expect figures(tab) == ["$50.00", "$50.00", "$50.00", "$200.00"]
    expect entered(tab) == ("", "", false) and step_note(tab) == ""
    expect repair.customers_tab().texts(css(".deed"))[..2]
      == ["tom added “Cleaning” for $10.00, already done", "tom finished “Diagnosis”"]

    fill_in_step(tab, "Fan", "30")
    expect step_note(tab) == "It fits, with $120.00 to spare."
    tab.click("Add step")
    expect tab.texts(css(".step .stage")) == ["Finished", "Finished", "Cleared to start"]
    tab.type("Next step", "Clea")
    expect tab.texts(css(".suggestion")) == ["Cleaning $10.00"]
  })
}

test "the note counts started work and not cleared work, and says when the step can't be added" {
  play(() => {
    repair = diagnosed_repair()
    repair.add("Battery", 65.50)
    repair.add("Fan", 30)
    repair.start(1)
    tab = repair.technicians_tab()
    fill_in_step(tab, "Cleaning", "64.50", is_done: true)
    expect step_note(tab) == "The bill will come to $170.00."
    tab.type("Cost", "64.51")
    expect step_note(tab) == "It's $0.01 over the ceiling, so it can't be added as already done."
    tab.click("Already done")
    expect step_note(tab) == "It's $0.01 over the ceiling, so it will wait."
    tab.click("Add step")
    fill_in_step(tab, "Reseat cable", "0", is_done: true)
    expect step_note(tab)
      == "It would be behind a step that's waiting, so it can't be added as already done."
  })
}

test "a title that's too long is refused, and the form keeps what was typed and ticked" {
  play(() => {
    (repair, title) = (diagnosed_repair(), "x".repeat(101))
    tab = repair.technicians_tab()
    before = (repair.shown(), repair.events())
    fill_in_step(tab, title, "10", is_done: true)
    tab.click("Add step")
    expect tab.texts(css(".field-error")) == ["Name the step, in up to 100 characters."]
    expect entered(tab) == (title, "10", true) and (repair.shown(), repair.events()) == before
    expect repair.suggested("x") == []
  })
}

test "a step that a lower ceiling overtakes is refused, and can then be added to wait" {
  play(() => {
    repair = diagnosed_repair()
    tab = repair.technicians_tab()
    fill_in_step(tab, "Cleaning", "10", is_done: true)
    tab.set_network(:late_request(1s))
    tab.click("Add step")
    repair.set_ceiling(45)
    wait(15s)
    expect tab.screen().contains("“Cleaning” is $5.00 over the ceiling, so it can't be added")
    expect entered(tab) == ("Cleaning", "10", true) and repair.totals() == (40, 40, 45)
    tab.click("Already done")
    tab.click("Add step")
    expect repair.stages() == [:finished, :waiting]
  })
}

test "the form for bundles has no box, and the other form's doesn't affect it" {
  play(() => {
    repair = diagnosed_repair()
    tab = repair.technicians_tab()
    tab.click("Already done")
    tab.click("Add a bundle")
    expect tab.count(css("[type=checkbox]")) == 1
    tab.type("Bundle name", "Kit")
    for number in 1..=2 { fill_in_bundled_step(tab, number, "Part {number}", "10") }

    tab.click("Add bundle")
    expect repair.stages() == [:finished, :cleared, :cleared]
  })
}
