// The notes in the forms for a step and a bundle, on a job that's full or nearly so.
import random
import test_tabs { BrowserTab, css }
import server/scenarios { wait }
import ./main { play }
import ./scenes { Repair, diagnosed_repair }
import ./screens { bundle_note, fill_in_bundled_step, fill_in_step, step_note }

with scenarios, test_tabs

const limit = "A job can't have more than 200 steps."

test "a note gives the limit, and promises nothing, for work that would pass 200 steps" {
  set_time_limit(2m)
  play(() => {
    repair = diagnosed_repair()
    repair.fill_to(199)
    tab = repair.technicians_tab()
    tab.click("Add a bundle")
    expect bundle_note(tab) == "$0.00 so far. {limit}"
    for cost in ["Cost 1", "Cost 2"] { tab.type(cost, "1") }
    expect bundle_note(tab) == "$2.00 in all. {limit}"

    fill_in_step(tab, "Cleaning", "10", is_done: true)
    expect step_note(tab) == "The bill will come to $50.00."
    tab.click("Add step")
    expect repair.stages().size == 200 and step_note(tab) == limit

    fill_in_step(tab, "Cleaning", "10")
    expect step_note(tab) == limit
    tab.click("Already done")
    expect step_note(tab) == limit
  })
}

test "the note and the refusal put the limit before a waiting step, and that before the ceiling" {
  set_time_limit(2m)
  play(() => {
    repair = diagnosed_repair()
    repair.add("Screen", 170)
    tab = repair.technicians_tab()
    fill_in_step(tab, "Board", "300")
    expect step_note(tab) == "It will wait behind the steps that are waiting."
    tab.click("Already done")
    reason = "would be behind a step that's waiting, so it can't be added as already done."
    expect step_note(tab) == "It {reason}"
    tab.click("Add step")
    expect tab.texts(css(".form-error")) == ["“Board” {reason} Untick the box to ask the customer."]
    expect repair.stages() == [:finished, :waiting]

    repair.fill_to(200)
    wait(15s)
    expect step_note(tab) == limit
    tab.click("Add step")
    expect tab.texts(css(".form-error")) == [limit] and repair.stages().size == 200
  })
}

// Presses the button, and checks what the note said against what the server then does.
fn press_as_noted(repair: Repair, tab: BrowserTab, button: Str, note: Str) {
  before = repair.stages().size
  tab.click(button)
  is_promised = ["It fits", "will wait", "The bill will come to"].any(it => note.contains(it))
  expect is_promised == (repair.stages().size > before)

  form = if button == "Add bundle" { ".add-bundle" } else { "section > form" }
  expect note.contains(limit) == (tab.texts(css("{form} .form-error")) == [limit])
}

test "a note promises a step or a bundle just if the server then takes it" {
  set_time_limit(3m)
  play(() => {
    var rng = random.new(u32(each(0..10)))
    repair = diagnosed_repair()
    repair.fill_to(195 + rng.below(3))
    if rng.below(2) == 0 { repair.withdraw_bundle(1) }  // Withdrawn steps count too.
    tab = repair.technicians_tab()
    for _ in 0..6 {
      cost = ["0", "10", "300"][rng.below(3)]
      if rng.below(3) > 0 {
        fill_in_step(tab, "Cleaning", cost, is_done: rng.below(2) == 0)
        press_as_noted(repair, tab, "Add step", step_note(tab))
        continue
      }

      tab.click("Add a bundle")
      tab.type("Bundle name", "Kit")
      for number in 1..=(2 + rng.below(3)) {
        if number > 2 { tab.click("Another step") }
        fill_in_bundled_step(tab, number, "Part", cost)
      }

      press_as_noted(repair, tab, "Add bundle", bundle_note(tab))
      if tab.is_visible("Cancel") { tab.click("Cancel") }
    }
  })
}
