// The bill on paper, which is the job's screen with its print styles. Those need Chromium.
import test_tabs
import server/scenarios
import ./history
import ./main { play }
import ./scenes { Repair, bundled_repair, busy_repair, diagnosed_repair, new_repair }

with scenarios, test_tabs

test "the printed bill has the job and its charges, and no buttons or messages" {
  set_time_limit(2m)
  play(() => {
    repair = busy_repair()
    repair.withdraw(3)
    repair.set_cost(1, 50)
    repair.customer.send(Server.history.send_message(repair.id, "The PIN is 1234"))
    repair.stop(90)
    anns_news = "You stopped this job\nCome and pick up your computer."
    toms_news = "ann stopped this job\nNo more work may be started."
    for (tab, news) in [
      (repair.customers_tab(), anns_news),
      (repair.technicians_tab(), toms_news),
    ] {
      expect tab.screen().contains("The PIN")
      tab.set_printing(true)
      expect tab.screen() == """
        at /jobs/{repair.id}
        [Fix It Up To]
        ThinkPad #1001 · Laptop · Checked in by ann on Mar 1, 2027 Stopped
        {news} There's $90.00 to pay.
        Final bill
        $90.00
        Work that was started
        Ceiling
        $200.00
        $110.00 wasn't used
        Ceiling $200.00
        Finished $40.00
        Started $50.00
        What's wrong
        It won't start.
        Steps
        DiagnosisFinished $40.00
        2 BatteryStarted $50.00was $65.50
        3 FanNever started, no charge $30.00
        4 ScreenWithdrawn by the shop, no charge $120.00
        5 CleaningNever started, no charge $10.00
        """
    }
  })
}

test "the printed bill has a bundle's steps under its name, and its total leaves out what's off" {
  set_time_limit(2m)
  play(() => {
    repair = bundled_repair()
    repair.turn_down(1)
    repair.complete(3)
    repair.mark_ready()
    tab = repair.customers_tab()
    tab.set_printing(true)
    expect tab.screen().contains("There's $50.00 to pay.")
    expect tab.screen().cut_text("Steps\n").1 == """
      DiagnosisFinished $40.00
      New screen $0.00in all 2 Order screenTurned down, no charge $150.00 3 Fit screenTurned down, no charge $80.00
      CleaningFinished $10.00
      """
  })
}

test "steps that were added as already done are printed, and repriced, like any finished step" {
  set_time_limit(2m)
  play(() => {
    repair = diagnosed_repair()
    repair.add_done("Reseat cable", 0)
    repair.add_done("Cleaning", 10)
    repair.mark_ready()
    tab = repair.customers_tab()
    tab.set_printing(true)
    expect tab.screen().contains("There's $50.00 to pay.")
    expect tab.screen().cut_text("Steps\n").1 == """
      DiagnosisFinished $40.00
      Reseat cableFinished $0.00
      CleaningFinished $10.00
      """

    repair.set_cost(2, 5)
    tab.reload()
    expect tab.screen().contains("There's $45.00 to pay.")
  })
}

// Whether the customer is offered a printed bill, and whether the technician is.
fn offers(repair: Repair) -> List<Bool> {
  [repair.customers_tab(), repair.technicians_tab()].map(tab => tab.is_visible("Print the bill"))
}

test "either side can print the bill, once the job isn't open" {
  play(() => {
    repair = new_repair(100)
    expect offers(repair) == [false, false]
    if each(true, false) { repair.stop(0) } else { repair.mark_ready() }
    expect offers(repair) == [true, true]
    repair.hand_back(0)
    expect offers(repair) == [true, true]
  })
}
