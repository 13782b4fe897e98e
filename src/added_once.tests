// Work that was typed once is never added twice without a warning, whatever becomes of its form.
import random
import test_tabs { BrowserTab }
import server/scenarios { wait }
import ./main { play }
import ./scenes { Repair, diagnosed_repair }
import ./screens { fill_in_bundled_step, fill_in_step, leave_for_a_day }

with scenarios, test_tabs

table Work | button: Str  | title: Str  | reason: Str {
  ordinary | "Add step"   | "Next step" | "Why it's needed (optional)"
  done     | "Add step"   | "Next step" | "Why it's needed (optional)"
  bundle   | "Add bundle" | "Step 1"    | "Why step 1 is needed (optional)"
}

fn Work.fill_in(self, tab: BrowserTab) {
  if self is not :bundle {
    return fill_in_step(tab, "Cleaning", "10", is_done: self is :done)
  }

  tab.click("Add a bundle")
  tab.type("Bundle name", "Kit")
  fill_in_bundled_step(tab, 1, "Cleaning", "10")
  fill_in_bundled_step(tab, 2, "Polish", "10")
}

type Interruption =
  | reopening
  | disabling
  | a_day
  | a_reason
  | a_link_and_back
  | a_reload
  | an_outage

fn Interruption.happen(self, repair: Repair, tab: BrowserTab, work: Work) {
  match self {
    :reopening => {
      for position, step in repair.shown().plan.steps {
        if step.stage is :cleared { repair.complete(position) }
      }

      repair.mark_ready()
      wait(10s)
      repair.reopen()
    }
    :disabling => {
      repair.set_disabled(true)
      wait(10s)
      repair.set_disabled(false)
    }
    :a_day => leave_for_a_day(tab)
    :a_reason => if tab.is_visible(work.button) { tab.type(work.reason, "Dust") }
    :a_link_and_back => {
      tab.click("Bench")
      tab.back()
    }
    :a_reload => tab.reload()
    :an_outage => {
      tab.set_network(:offline)
      wait(1m)
      tab.set_network(:ok)
    }
  }

  wait(10s)
}

fn cleanings(repair: Repair) -> Int {
  repair.shown().plan.steps.count(step => step.title == "Cleaning")
}

test "whatever happens while a save is in doubt, one more press never adds the work twice" {
  set_time_limit(5m)
  play(() => {
    (repair, work, other) = (diagnosed_repair(), each(Work.all), each(Interruption.all))
    var rng = random.new(u32(100 * each(0..2) + 10 * Int(work) + Int(other)))
    tab = repair.technicians_tab()
    work.fill_in(tab)
    tab.set_network(if rng.below(4) == 0 { :lost_request(1_000) } else { :lost_reply(1_000) })
    tab.click(work.button)

    // The form may go while the page is still trying, and it always goes afterward.
    if rng.below(3) == 0 { Interruption.disabling.happen(repair, tab, work) }
    wait(1m)
    tab.set_network(:ok)
    wait(1m)
    var drawn: List<Interruption> = [if rng.below(2) == 0 { :reopening } else { :disabling }, other]
    if rng.below(2) == 0 {
      drawn.push(Interruption.all[rng.below(Interruption.all.size)])
    }

    rng.shuffle(edit drawn)
    for interruption in drawn { interruption.happen(repair, tab, work) }

    if work is :bundle and not tab.is_visible(work.button) { tab.click("Add a bundle") }
    before = cleanings(repair)
    if tab.value(work.title).is_empty() { return }
    tab.click(work.button)
    expect cleanings(repair) <= 1

    // A press that's stopped says why, and the next one goes through.
    if tab.screen().contains("saved, so this one wasn't sent") {
      tab.click(work.button)
      expect cleanings(repair) == before + 1
    } else {
      expect cleanings(repair) == 1
    }
  })
}
