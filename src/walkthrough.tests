// The repair that README.md walks through, by the labels and amounts that it gives.
import test_tabs { open_tab }
import server/scenarios { becomes_true }
import ./account { join_by_form, sign_in_by_form }
import ./main { play }
import ./screens { figures, fill_in_step, step_note }

with scenarios, test_tabs

test "a newcomer takes a repair from signing in to handing the computer back" {
  play(() => {
    (shop, ann) = (open_tab("/"), open_tab("/", browser: "private"))
    sign_in_by_form(shop, "admin", "a-password")
    join_by_form(ann, "Ann")
    ann.click("Check in a computer")
    ann.type("Make and model", "ThinkPad")
    ann.type("What's wrong?", "The screen is dark.")
    ann.type("Fix it up to", "100")
    ann.click("Check it in")

    expect becomes_true(5s, () => shop.is_visible("ThinkPad"))
    shop.click("ThinkPad")
    fill_in_step(shop, "Diagnosis", "40")
    for button in ["Add step", "Start Diagnosis", "Finish Diagnosis"] { shop.click(button) }
    fill_in_step(shop, "Screen", "120")
    expect step_note(shop) == "It's $60.00 over the ceiling, so it will wait."
    shop.click("Add step")
    expect not shop.is_visible("Start Screen")

    expect becomes_true(5s, () => ann.is_visible("1 step is waiting for you"))
    expect figures(ann) == ["$40.00", "$40.00", "$40.00", "$100.00"]
    ann.click("Raise to $160.00")

    expect becomes_true(5s, () => shop.is_visible("Start Screen"))
    for button in ["Start Screen", "Finish Screen", "Mark as ready"] { shop.click(button) }
    expect becomes_true(5s, () => ann.is_visible("Come and pick it up. There's $160.00 to pay."))
    for button in ["Hand it back", "Paid and handed back"] { shop.click(button) }
    expect becomes_true(5s, () => ann.is_visible("You paid $160.00. Thank you."))
  })
}
