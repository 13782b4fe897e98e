// Work that was typed once is never added twice without a warning, whatever becomes of its form.
import random
import test_tabs { BrowserTab, css }
import server/scenarios { wait }
import ../share/plan { Stage }
import ./event { Event }
import ./main { play }
import ./scenes { Repair, diagnosed_repair, new_repair }
import ./screens { entered, figures, fill_in_bundled_step, fill_in_step, leave_for_a_day }
import ./shop

with scenarios, test_tabs

// ## The server

test "a step is added once, even if the server crashes or its disk fails" {
  play(() => {
    repair = new_repair(100)
    same_call = repair.technician.with_header("idempotency-key", "first-step")
    adding = Server.shop.add_step(repair.id, "Battery", 60, "")
    _ = simulate(() => same_call.post_call(adding))
    same_call.send(adding)
    expect repair.stages() == [:cleared]
  })
}

// The job's stages, its newest line of history, how many lines it has and the suggested steps.
fn traces(repair: Repair) -> (List<Stage>, Event, Int, List<Text>) {
  events = repair.events()
  (repair.stages(), events[0], events.size, repair.suggested("").map(price => price.0))
}

test "a step that's done is saved whole and once, even if the server crashes or its disk fails" {
  play(() => {
    repair = new_repair(100)
    same_call = repair.technician.with_header("idempotency-key", "first-step")
    adding = Server.shop.add_step(repair.id, "Cleaning", 10, "", is_done: true)
    _ = simulate(() => same_call.post_call(adding))
    once = traces(repair)
    same_call.send(adding)
    expect traces(repair) == ([:finished], :added_done_step("Cleaning", 10), 2, ["Cleaning"])
    expect once == traces(repair) or once == ([], :checked_in(100), 1, [])
    expect repair.totals() == (10, 10, 100)
  })
}

// ## The form

test "a step is added once, whatever the network does" {
  play(() => {
    repair = new_repair(100)
    tab = repair.technicians_tab()
    tab.set_network(each(:lost_request(1), :lost_reply(1), :repeat(5s)))
    tab.type("Why it's needed (optional)", "It has swollen.")
    fill_in_step(tab, "Battery", "60")
    tab.click("Add step")
    wait(45s)
    expect repair.stages() == [:cleared] and repair.customers_tab().is_visible("It has swollen.")
  })
}

test "a step that's done is charged for once, whatever the network does" {
  play(() => {
    repair = diagnosed_repair()
    (tab, earlier) = (repair.technicians_tab(), repair.events())
    fill_in_step(tab, "Cleaning", "10", is_done: true)
    tab.set_network(each(:lost_request(1), :lost_reply(1), :repeat(5s), :late_request(20s)))
    tab.click("Add step")
    wait(45s)
    expect repair.stages() == [:finished, :finished] and repair.totals() == (50, 50, 200)
    expect repair.events()[1..] == earlier and entered(tab) == ("", "", false)
    expect not repair.customers_tab().is_visible("Turn down Cleaning")
    tab.click("More for Cleaning")
    expect tab.is_visible("Lower the cost") and not tab.is_visible("Withdraw")
  })
}

test "a step that's done is charged for once if the page gives up, and the technician presses again" {
  play(() => {
    repair = diagnosed_repair()
    tab = repair.technicians_tab()
    fill_in_step(tab, "Cleaning", "10", is_done: true)
    tab.set_network(each(:lost_reply(1_000), :offline))
    tab.click("Add step")
    wait(5m)
    tab.set_network(:ok)
    wait(1m)
    expect entered(tab) == ("Cleaning", "10", true)
    tab.click("Add step")
    expect repair.totals() == (50, 50, 200) and entered(tab) == ("", "", false)
  })
}

test "a step that's done is charged for once if the form goes and comes back while the reply is missing" {
  play(() => {
    (repair, gives_up) = (diagnosed_repair(), each(false, true))
    tab = repair.technicians_tab()
    fill_in_step(tab, "Cleaning", "10", is_done: true)
    tab.set_network(if gives_up { :lost_reply(1_000) } else { :lost_reply(2) })
    tab.click("Add step")
    repair.mark_ready()
    wait(5m)
    tab.set_network(:ok)
    wait(1m)
    expect not tab.is_visible("Add step")
    repair.reopen()
    wait(5s)
    expect entered(tab) == if gives_up { ("Cleaning", "10.00", true) } else { ("", "", false) }
    tab.click("Add step")
    expect repair.totals() == (50, 50, 200) and entered(tab) == ("", "", false)
  })
}

test "a step that may have been saved comes back with its form, and is only doubled after a warning" {
  play(() => {
    (repair, meanwhile) = (diagnosed_repair(), each("a day", "a reason", "disabling"))
    tab = repair.technicians_tab()
    fill_in_step(tab, "Cleaning", "10", is_done: true)
    tab.set_network(:lost_reply(1_000))
    tab.click("Add step")
    wait(1m)
    tab.set_network(:ok)
    wait(1m)
    if meanwhile == "disabling" { repair.set_disabled(true) } else { tab.click("Mark as ready") }
    if meanwhile == "a day" { leave_for_a_day(tab) } else { wait(5s) }
    expect not tab.is_visible("Add step")
    if meanwhile == "disabling" { repair.set_disabled(false) } else { tab.click("Reopen") }
    wait(5s)
    expect entered(tab) == ("Cleaning", "10.00", true)

    if meanwhile != "a day" { tab.type("Why it's needed (optional)", "Dust") }
    tab.click("Add step")
    expect tab.texts(css(".step strong")) == ["Diagnosis", "Cleaning"]
    expect figures(tab) == ["$50.00", "$50.00", "$50.00", "$200.00"]
    expect tab.has_text(css(".form-error"), "saved, so this one wasn't sent")

    tab.click("Add step")
    expect figures(tab) == ["$60.00", "$60.00", "$60.00", "$200.00"]
  })
}

test "a reload doesn't put back a step whose reply was lost" {
  play(() => {
    repair = diagnosed_repair()
    tab = repair.technicians_tab()
    fill_in_step(tab, "Cleaning", "10", is_done: true)
    tab.set_network(:lost_reply(1_000))
    tab.click("Add step")
    wait(each(1s, 5m))
    tab.set_network(:ok)
    tab.reload()
    expect entered(tab) == ("", "", false) and repair.totals() == (50, 50, 200)
  })
}

// A step that was only in doubt would be stopped with a warning, if its form were then edited.
test "a step that's refused as the form goes is quoted, comes back, and is added at the first press" {
  play(() => {
    (repair, is_disabling, is_edited) = (diagnosed_repair(), each(false, true), each(false, true))
    tab = repair.technicians_tab()
    fill_in_step(tab, "Cleaning", "10", is_done: true)
    if not is_edited { tab.type("Why it's needed (optional)", "Dust") }
    tab.set_network(:late_request(1s))
    tab.click("Add step")
    if is_disabling { repair.set_disabled(true) } else { repair.mark_ready() }
    wait(15s)
    reason = if is_disabling { "This customer is disabled" } else { "This job is finished" }
    quote = if is_edited { "“Cleaning 10”" } else { "“Cleaning 10 Dust”" }
    expect tab.screen().contains(reason) and tab.screen().contains(quote)
    expect not tab.is_visible("Add step")

    if is_edited and not is_disabling {
      tab.click("Reopen")
    } else {
      if is_disabling { repair.set_disabled(false) } else { repair.reopen() }
      wait(5s)
    }

    expect entered(tab) == ("Cleaning", "10.00", true)
    if is_edited { tab.type("Why it's needed (optional)", "Dust") }
    tab.click("Add step")
    expect tab.texts(css(".step p")) == ["Dust"] and tab.value("Why it's needed (optional)") == ""
    expect figures(tab) == ["$50.00", "$50.00", "$50.00", "$200.00"]
    expect repair.totals() == (50, 50, 200)
  })
}

// ## Whatever becomes of the form, drawn at random

table Work | button: Str  | title: Str  | reason: Str {
  ordinary | "Add step"   | "Next step" | "Why it's needed (optional)"
  done     | "Add step"   | "Next step" | "Why it's needed (optional)"
  bundle   | "Add bundle" | "Step 1"    | "Why step 1 is needed (optional)"
}

fn Work.fill_in(self, tab: BrowserTab) {
  if self is not :bundle {
    return fill_in_step(tab, "Cleaning", "10", is_done: self is :done)
  }

  tab.click("Add a bundle")
  tab.type("Bundle name", "Kit")
  fill_in_bundled_step(tab, 1, "Cleaning", "10")
  fill_in_bundled_step(tab, 2, "Polish", "10")
}

type Interruption =
  | reopening
  | disabling
  | a_day
  | a_reason
  | a_link_and_back
  | a_reload
  | an_outage

fn Interruption.happen(self, repair: Repair, tab: BrowserTab, work: Work) {
  match self {
    :reopening => {
      for position, step in repair.shown().plan.steps {
        if step.stage is :cleared { repair.complete(position) }
      }

      repair.mark_ready()
      wait(10s)
      repair.reopen()
    }
    :disabling => {
      repair.set_disabled(true)
      wait(10s)
      repair.set_disabled(false)
    }
    :a_day => leave_for_a_day(tab)
    :a_reason => if tab.is_visible(work.button) { tab.type(work.reason, "Dust") }
    :a_link_and_back => {
      tab.click("Bench")
      tab.back()
    }
    :a_reload => tab.reload()
    :an_outage => {
      tab.set_network(:offline)
      wait(1m)
      tab.set_network(:ok)
    }
  }

  wait(10s)
}

fn cleanings(repair: Repair) -> Int {
  repair.shown().plan.steps.count(step => step.title == "Cleaning")
}

test "whatever happens while a save is in doubt, one more press never adds the work twice" {
  set_time_limit(5m)
  play(() => {
    (repair, work, other) = (diagnosed_repair(), each(Work.all), each(Interruption.all))
    var rng = random.new(u32(100 * each(0..2) + 10 * Int(work) + Int(other)))
    tab = repair.technicians_tab()
    work.fill_in(tab)
    tab.set_network(if rng.below(4) == 0 { :lost_request(1_000) } else { :lost_reply(1_000) })
    tab.click(work.button)

    // The form may go while the page is still trying, and it always goes afterward.
    if rng.below(3) == 0 { Interruption.disabling.happen(repair, tab, work) }
    wait(1m)
    tab.set_network(:ok)
    wait(1m)
    var drawn: List<Interruption> = [if rng.below(2) == 0 { :reopening } else { :disabling }, other]
    if rng.below(2) == 0 {
      drawn.push(Interruption.all[rng.below(Interruption.all.size)])
    }

    rng.shuffle(edit drawn)
    for interruption in drawn { interruption.happen(repair, tab, work) }

    if work is :bundle and not tab.is_visible(work.button) { tab.click("Add a bundle") }
    before = cleanings(repair)
    if tab.value(work.title).is_empty() { return }
    tab.click(work.button)
    expect cleanings(repair) <= 1

    // A press that's stopped says why, and the next one goes through.
    if tab.screen().contains("saved, so this one wasn't sent") {
      tab.click(work.button)
      expect cleanings(repair) == before + 1
    } else {
      expect cleanings(repair) == 1
    }
  })
}
