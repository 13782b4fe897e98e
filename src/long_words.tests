// What people type mustn't push a screen off the side of a phone. Measuring that needs Chromium.
import test_tabs { css }
import server/scenarios { TestClient }
import ./account { joined }
import ./customer
import ./history
import ./job { Computer }
import ./main { play }
import ./people { invited }
import ./shop

with scenarios, test_tabs

fn too_wide(person: TestClient, paths: [Text]) -> List<Text> {
  tab = person.open_tab("/")
  tab.resize(390, 800)
  var found = List<Text>()
  for path in paths {
    tab.visit(path)
    if tab.overflows_horizontally(css("main")) { found.push(path) }
  }

  found
}

test "every screen fits on a phone, with a long word in every field" {
  set_time_limit(2m)
  play(() => {
    word = "w".repeat(60)
    (ann, (tom, _)) = (joined("a{word}"), invited("t{word}", :technician))
    id = ann.send(
      Server.customer.check_in(Computer { kind: :laptop, model: word, problem: word }, 10)
    )
    tom.send(Server.shop.add_step(id, word, 120, word))
    for person in [copy ann, copy tom] { person.send(Server.history.send_message(id, word)) }

    anns = too_wide(ann, ["/jobs/{id}", "/repairs", "/check-in", "/account"])
    toms = too_wide(tom, ["/jobs/{id}", "/bench", "/people"])
    expect anns + toms == []
  })
}
