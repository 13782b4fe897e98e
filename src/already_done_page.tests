// Adding a step that's already done, through the page.
import test_tabs { css }
import server/scenarios { wait }
import ./main { play }
import ./scenes { diagnosed_repair }
import ./screens {
  entered, figures, fill_in_bundled_step, fill_in_step, leave_for_a_day, step_note,
}

with scenarios, test_tabs

test "a technician adds a step as already done, and the next one is ordinary again" {
  play(() => {
    repair = diagnosed_repair()
    tab = repair.technicians_tab()
    expect not tab.is_checked("Already done")
    fill_in_step(tab, "Cleaning", "10", is_done: true)
    expect step_note(tab) == "The bill will come to $50.00."
    tab.click("Add step")
    expect figures(tab) == ["$50.00", "$50.00", "$50.00", "$200.00"]
    expect entered(tab) == ("", "", false) and step_note(tab) == ""
    expect repair.customers_tab().texts(css(".deed"))[..2]
      == ["tom added “Cleaning” for $10.00, already done", "tom finished “Diagnosis”"]

    fill_in_step(tab, "Fan", "30")
    expect step_note(tab) == "It fits, with $120.00 to spare."
    tab.click("Add step")
    expect tab.texts(css(".step .stage")) == ["Finished", "Finished", "Cleared to start"]
    tab.type("Next step", "Clea")
    expect tab.texts(css(".suggestion")) == ["Cleaning $10.00"]
  })
}

test "the note counts started work and not cleared work, and says when the step can't be added" {
  play(() => {
    repair = diagnosed_repair()
    repair.add("Battery", 65.50)
    repair.add("Fan", 30)
    repair.start(1)
    tab = repair.technicians_tab()
    fill_in_step(tab, "Cleaning", "64.50", is_done: true)
    expect step_note(tab) == "The bill will come to $170.00."
    tab.type("Cost", "64.51")
    expect step_note(tab) == "It's $0.01 over the ceiling, so it can't be added as already done."
    tab.click("Already done")
    expect step_note(tab) == "It's $0.01 over the ceiling, so it will wait."
    tab.click("Add step")
    fill_in_step(tab, "Reseat cable", "0", is_done: true)
    expect step_note(tab)
      == "It would be behind a step that's waiting, so it can't be added as already done."
  })
}

test "a title that's too long is refused, and the form keeps what was typed and ticked" {
  play(() => {
    (repair, title) = (diagnosed_repair(), "x".repeat(101))
    tab = repair.technicians_tab()
    before = (repair.shown(), repair.events())
    fill_in_step(tab, title, "10", is_done: true)
    tab.click("Add step")
    expect tab.texts(css(".field-error")) == ["Name the step, in up to 100 characters."]
    expect entered(tab) == (title, "10", true) and (repair.shown(), repair.events()) == before
    expect repair.suggested("x") == []
  })
}

test "a step that a lower ceiling overtakes is refused, and can then be added to wait" {
  play(() => {
    repair = diagnosed_repair()
    tab = repair.technicians_tab()
    fill_in_step(tab, "Cleaning", "10", is_done: true)
    tab.set_network(:late_request(1s))
    tab.click("Add step")
    repair.set_ceiling(45)
    wait(15s)
    expect tab.screen().contains("“Cleaning” is $5.00 over the ceiling, so it can't be added")
    expect entered(tab) == ("Cleaning", "10", true) and repair.totals() == (40, 40, 45)
    tab.click("Already done")
    tab.click("Add step")
    expect repair.stages() == [:finished, :waiting]
  })
}

test "a step that's refused as the form goes is quoted, and is still there if the form comes back" {
  play(() => {
    (repair, is_disabling) = (diagnosed_repair(), each(false, true))
    tab = repair.technicians_tab()
    fill_in_step(tab, "Cleaning", "10", is_done: true)
    tab.type("Why it's needed (optional)", "Dust")
    tab.set_network(:late_request(1s))
    tab.click("Add step")
    if is_disabling { repair.set_disabled(true) } else { repair.mark_ready() }
    wait(15s)
    reason = if is_disabling { "This customer is disabled" } else { "This job is finished" }
    expect tab.screen().contains(reason) and tab.screen().contains("“Cleaning 10 Dust”")
    expect not tab.is_visible("Add step")

    if is_disabling { repair.set_disabled(false) } else { repair.reopen() }
    wait(5s)
    expect entered(tab) == ("Cleaning", "10.00", true)
    tab.click("Add step")
    expect tab.texts(css(".step p")) == ["Dust"] and tab.value("Why it's needed (optional)") == ""
    expect figures(tab) == ["$50.00", "$50.00", "$50.00", "$200.00"]
  })
}

test "it's charged for once, whatever the network does" {
  play(() => {
    repair = diagnosed_repair()
    (tab, earlier) = (repair.technicians_tab(), repair.events())
    fill_in_step(tab, "Cleaning", "10", is_done: true)
    tab.set_network(each(:lost_request(1), :lost_reply(1), :repeat(5s), :late_request(20s)))
    tab.click("Add step")
    wait(45s)
    expect repair.stages() == [:finished, :finished] and repair.totals() == (50, 50, 200)
    expect repair.events()[1..] == earlier and entered(tab) == ("", "", false)
    expect not repair.customers_tab().is_visible("Turn down Cleaning")
    tab.click("More for Cleaning")
    expect tab.is_visible("Lower the cost") and not tab.is_visible("Withdraw")
  })
}

test "it's charged for once if the page gives up, and the technician presses again" {
  play(() => {
    repair = diagnosed_repair()
    tab = repair.technicians_tab()
    fill_in_step(tab, "Cleaning", "10", is_done: true)
    tab.set_network(each(:lost_reply(1_000), :offline))
    tab.click("Add step")
    wait(5m)
    tab.set_network(:ok)
    wait(1m)
    expect entered(tab) == ("Cleaning", "10", true)
    tab.click("Add step")
    expect repair.totals() == (50, 50, 200) and entered(tab) == ("", "", false)
  })
}

test "it's charged for once if the form goes and comes back while the reply is missing" {
  play(() => {
    (repair, gives_up) = (diagnosed_repair(), each(false, true))
    tab = repair.technicians_tab()
    fill_in_step(tab, "Cleaning", "10", is_done: true)
    tab.set_network(if gives_up { :lost_reply(1_000) } else { :lost_reply(2) })
    tab.click("Add step")
    repair.mark_ready()
    wait(5m)
    tab.set_network(:ok)
    wait(1m)
    expect not tab.is_visible("Add step")
    repair.reopen()
    wait(5s)
    expect entered(tab) == if gives_up { ("Cleaning", "10.00", true) } else { ("", "", false) }
    tab.click("Add step")
    expect repair.totals() == (50, 50, 200) and entered(tab) == ("", "", false)
  })
}

test "a step that may have been saved comes back with its form, and is only doubled after a warning" {
  play(() => {
    (repair, meanwhile) = (diagnosed_repair(), each("a day", "a reason", "disabling"))
    tab = repair.technicians_tab()
    fill_in_step(tab, "Cleaning", "10", is_done: true)
    tab.set_network(:lost_reply(1_000))
    tab.click("Add step")
    wait(1m)
    tab.set_network(:ok)
    wait(1m)
    if meanwhile == "disabling" { repair.set_disabled(true) } else { tab.click("Mark as ready") }
    if meanwhile == "a day" { leave_for_a_day(tab) } else { wait(5s) }
    expect not tab.is_visible("Add step")
    if meanwhile == "disabling" { repair.set_disabled(false) } else { tab.click("Reopen") }
    wait(5s)
    expect entered(tab) == ("Cleaning", "10.00", true)

    if meanwhile != "a day" { tab.type("Why it's needed (optional)", "Dust") }
    tab.click("Add step")
    expect tab.texts(css(".step strong")) == ["Diagnosis", "Cleaning"]
    expect figures(tab) == ["$50.00", "$50.00", "$50.00", "$200.00"]
    expect tab.has_text(css(".form-error"), "saved, so this one wasn't sent")

    tab.click("Add step")
    expect figures(tab) == ["$60.00", "$60.00", "$60.00", "$200.00"]
  })
}

test "a step that was plainly refused comes back, and is added at the first press" {
  play(() => {
    repair = diagnosed_repair()
    tab = repair.technicians_tab()
    fill_in_step(tab, "Cleaning", "10", is_done: true)
    tab.set_network(:late_request(1s))
    tab.click("Add step")
    repair.mark_ready()
    wait(15s)
    expect tab.screen().contains("This job is finished")
    tab.click("Reopen")
    expect entered(tab) == ("Cleaning", "10.00", true)
    tab.type("Why it's needed (optional)", "Dust")
    tab.click("Add step")
    expect tab.texts(css(".step p")) == ["Dust"] and repair.totals() == (50, 50, 200)
  })
}

test "a reload doesn't put back a step whose reply was lost" {
  play(() => {
    repair = diagnosed_repair()
    tab = repair.technicians_tab()
    fill_in_step(tab, "Cleaning", "10", is_done: true)
    tab.set_network(:lost_reply(1_000))
    tab.click("Add step")
    wait(each(1s, 5m))
    tab.set_network(:ok)
    tab.reload()
    expect entered(tab) == ("", "", false) and repair.totals() == (50, 50, 200)
  })
}

test "the form for bundles has no box, and the other form's doesn't affect it" {
  play(() => {
    repair = diagnosed_repair()
    tab = repair.technicians_tab()
    tab.click("Already done")
    tab.click("Add a bundle")
    expect tab.count(css("[type=checkbox]")) == 1
    tab.type("Bundle name", "Kit")
    for number in 1..=2 { fill_in_bundled_step(tab, number, "Part {number}", "10") }

    tab.click("Add bundle")
    expect repair.stages() == [:finished, :cleared, :cleared]
  })
}
