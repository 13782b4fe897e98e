// What people type mustn't push a screen off the side of a phone. Measuring that needs Chromium.
import test_tabs { css }
import server/scenarios { TestClient }
import ./account { joined }
import ./customer
import ./history
import ./job { Computer }
import ./main { play }
import ./people { invited }
import ./scenes { new_repair }
import ./screens { fill_in_step }
import ./shop

with scenarios, test_tabs

fn too_wide(person: TestClient, paths: [Text]) -> List<Text> {
  tab = person.open_tab("/")
  tab.resize(390, 800)
  var found = List<Text>()
  for path in paths {
    tab.visit(path)
    if tab.overflows_horizontally(css("main")) { found.push(path) }
  }

  found
}

test "every screen fits on a phone, with a long word in every field" {
  set_time_limit(2m)
  play(() => {
    word = "w".repeat(60)
    (ann, (tom, _)) = (joined("a{word}"), invited("t{word}", :technician))
    id = ann.send(
      Server.customer.check_in(Computer { kind: :laptop, model: word, problem: word }, 10)
    )
    tom.send(Server.shop.add_step(id, word, 120, word))
    for person in [copy ann, copy tom] { person.send(Server.history.send_message(id, word)) }

    anns = too_wide(ann, ["/jobs/{id}", "/repairs", "/check-in", "/account"])
    toms = too_wide(tom, ["/jobs/{id}", "/bench", "/people"])
    expect anns + toms == []
  })
}

test "the refusal of a step that's already done fits on a phone" {
  set_time_limit(2m)
  play(() => {
    tab = new_repair(0).technicians_tab()
    tab.resize(390, 800)
    fill_in_step(tab, "w".repeat(100), "100000", is_done: true)
    tab.click("Add step")
    expect tab.count(css(".form-error")) == 1 and not tab.overflows_horizontally(css("main"))
  })
}

test "a bundle, its form and its questions fit on a phone, with long words and large amounts" {
  set_time_limit(2m)
  play(() => {
    (word, repair) = ("w".repeat(100), new_repair(100_000))
    repair.add_bundle(word, [(word, 50_000), (word, 50_000)])
    repair.add_bundle("Kit", [(word, 100_000), (word, 100_000)])
    repair.start(0)
    (toms, anns) = (repair.technicians_tab(), repair.customers_tab())
    toms.resize(390, 800)
    for button in ["Add a bundle", "Another step"] { toms.click(button) }
    expect not toms.overflows_horizontally(css("main"))

    anns.resize(390, 800)
    expect not anns.overflows_horizontally(css("main"))
    anns.click("Turn down {word}")
    expect not anns.overflows_horizontally(css("dialog"))
    for button in ["Keep it", "Stop the job"] { anns.click(button) }
    expect not anns.overflows_horizontally(css("dialog"))
  })
}
