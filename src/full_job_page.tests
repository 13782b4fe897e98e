// The notes in the forms for a step and a bundle, on a job that's full or nearly so.
import test_tabs { BrowserTab, css }
import server/scenarios
import ./main { play }
import ./scenes { diagnosed_repair }

with scenarios, test_tabs

const limit = "A job can't have more than 200 steps."

fn step_note(tab: BrowserTab) -> Text { tab.texts(css(".forecast")).join("") }

fn bundle_note(tab: BrowserTab) -> Text { tab.texts(css(".bundle-forecast")).join("") }

test "a note gives the limit, and promises nothing, for work that would pass 200 steps" {
  set_time_limit(2m)
  play(() => {
    repair = diagnosed_repair()
    repair.fill_to(199)
    tab = repair.technicians_tab()
    tab.click("Add a bundle")
    for cost in ["Cost 1", "Cost 2"] { tab.type(cost, "1") }
    expect bundle_note(tab) == "$2.00 in all. {limit}"

    tab.type("Next step", "Cleaning")
    tab.type("Cost", "10")
    tab.click("Already done")
    expect step_note(tab) == "The bill will come to $50.00."
    tab.click("Add step")
    expect repair.stages().size == 200

    tab.type("Next step", "Cleaning")
    tab.type("Cost", "10")
    expect step_note(tab) == limit
    tab.click("Already done")
    expect step_note(tab) == limit
  })
}
