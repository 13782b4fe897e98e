// What the scenes share for reading a job's screen and filling in its forms.
import test_tabs { BrowserTab, css }
import server/scenarios { wait }

// ## Reading

// Spent, the bill for walking away, cleared and the ceiling.
pub fn figures(tab: BrowserTab) -> List<Text> { tab.texts(css(".figures .amount")) }

// Each bundle's name, then any ceiling that it waits for, then its total.
pub fn bundle_heads(tab: BrowserTab) -> List<Text> {
  tab.texts(css(".bundle h3, .bundle > header .stage, .bundle .total"))
}

// What the prompt says of work that's waiting.
pub fn asking(names: Str, over: Str) -> Text {
  "{names} would take the job {over} over your ceiling."
    + " You can turn down work that you don't want, under Steps."
}

pub fn is_asked(tab: BrowserTab, words: Str) -> Bool { tab.has_text(css("dialog"), words) }

// ## The forms for a step and a bundle

// `is_done` presses the box, which is unticked in a new form.
pub fn fill_in_step(tab: BrowserTab, title: Str, cost: Str, is_done: Bool = false) {
  tab.type("Next step", title)
  tab.type("Cost", cost)
  if is_done { tab.click("Already done") }
}

// `number` counts from 1, as the form's labels do.
pub fn fill_in_bundled_step(tab: BrowserTab, number: Int, title: Str, cost: Str) {
  tab.type("Step {number}", title)
  tab.type("Cost {number}", cost)
}

// What's in the step's form: its title, its cost and whether it's already done.
pub fn entered(tab: BrowserTab) -> (Text, Text, Bool) {
  (tab.value("Next step"), tab.value("Cost"), tab.is_checked("Already done"))
}

pub fn step_note(tab: BrowserTab) -> Text { tab.texts(css(".forecast")).join("") }

pub fn bundle_note(tab: BrowserTab) -> Text { tab.texts(css(".bundle-forecast")).join("") }

// ## Waiting

// The tab is hidden meanwhile, since a day takes minutes to simulate in one that's showing.
pub fn leave_for_a_day(tab: BrowserTab) {
  tab.hide()
  wait(24h)
  tab.show()
  wait(5s)
}
