// What a customer does, and the mistakes that they can make.
import test_tabs { css, open_tab }
import server/scenarios
import ./account { join_by_form, joined }
import ./main { play }
import ./jobs

test "a newcomer joins and checks in a computer" with scenarios, test_tabs {
  play(() => {
    tab = open_tab("/")
    join_by_form(tab, "ann")
    tab.click("Check in a computer")
    tab.click("Desktop")
    tab.type("Make and model", "Dell XPS")
    tab.type("What's wrong?", "It beeps three times.")
    tab.type("Fix it up to", "1250.50")
    tab.click("Check it in")
    tab.visit("/")
    expect tab.texts(css("main li")) == ["Dell XPS, up to $1,250.50"]
    expect joined("bo").send(Server.jobs.mine()).is_empty()
  })
}

test "a ceiling that isn't an amount is refused, and what was typed stays"
    with scenarios, test_tabs {
  play(() => {
    ann = joined("ann")
    tab = ann.open_tab("/check-in")
    tab.type("Make and model", "Dell XPS")
    tab.type("What's wrong?", "It beeps.")
    for typed in ["-5", "100000.01"] {
      tab.type("Fix it up to", typed)
      tab.click("Check it in")
      expect tab.texts(css(".field-error")) == ["Enter an amount from $0 to $100,000."]
    }

    tab.type("Fix it up to", "1.999")
    tab.click("Check it in")
    expect tab.has_text(css(".field-error"), "at most 2 decimal places")
    expect tab.value("Make and model") == "Dell XPS"
    expect ann.send(Server.jobs.mine()).is_empty()
  })
}
