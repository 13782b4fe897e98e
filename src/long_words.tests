// What people type mustn't push a screen off the side of a phone. Measuring that needs Chromium.
import test_tabs { css }
import server/scenarios
import ./main { play }
import ./scenes { new_repair }

with scenarios, test_tabs

test "a long part number fits on a phone" {
  set_time_limit(2m)
  play(() => {
    repair = new_repair(10)
    repair.add("Screen LP140WF6SPB1_5D10M42868_SD10M34077_01YN116_00NY448", 120)
    tab = repair.customers_tab()
    tab.resize(390, 800)
    expect not tab.overflows_horizontally(css("main"))
  })
}
