// No choice of name lets one side's line of history pass for the other's.
import random
import test_tabs { BrowserTab, css }
import server/scenarios { TestClient }
import ./account { joined, signed_in }
import ./history
import ./main { play }
import ./people { id_of, invited }
import ./roles { Role }
import ./scenes { check_in }
import ./shop

with scenarios, test_tabs

// Each line of the history, after its mark if it has one, and each message.
fn marked_lines(tab: BrowserTab) -> List<Text> { tab.texts(css(".activity .side, .deed, .bubble")) }

test "a customer who is named after the manager is shown as the customer, whatever their role is now" {
  play(() => {
    (mal, manager) = (joined("mal", known_as: "The manager"), signed_in("admin"))
    repair = check_in(mal, invited("tom", :technician).0, "ThinkPad", 200)
    mal.send(Server.history.send_message(repair.id, "No charge for this one"))
    manager.send(Server.history.send_message(repair.id, "Full price"))
    expected: List<Text> = [
      "Shop",
      "The manager wrote",
      "Full price",
      "Customer",
      "The manager wrote",
      "No charge for this one",
      "Customer",
      "The manager checked it in, with a ceiling of $200.00",
    ]

    expect marked_lines(repair.technicians_tab()) == expected

    mia = invited("mia", :manager).0
    _ = mia.send(Server.people.set_role(id_of(mia, "mal"), :technician))
    _ = mia.send(Server.people.set_role(id_of(mia, "admin"), :customer))
    expect marked_lines(repair.technicians_tab()) == expected
  })
}

// These copy staff, the reader and the marks, or try to turn the line round or begin another.
fn false_names() -> List<Text> {
  [
    "The manager",
    "You",
    "Shop",
    "Shop The manager",
    "Customer",
    "\u{202e}reganam ehT pohS",
    "mal wrote{"\n".repeat(70)}Shop The manager",
    "mal wrote{"\u{2800}".repeat(70)}Shop The manager",
  ]
}

// Gives someone a role, and signs them in.
fn with_role(login: Str, role: Role) -> TestClient {
  admin = signed_in("admin")
  _ = admin.send(Server.people.set_role(id_of(admin, login), role))
  signed_in(login)
}

test "every line but the reader's own is marked with its author's side on that job" {
  set_time_limit(3m)
  play(() => {
    var rng = random.new(u32(each(0..8)))
    logins: List<Text> = ["ann", "tom", "mia"]
    for login in logins {
      _ = joined(login, known_as: false_names()[rng.below(false_names().size)])
    }

    people = [
      with_role("ann", Role.all[rng.below(3)]),
      with_role("tom", :technician),
      with_role("mia", :manager),
    ]

    repair = check_in(people[0], people[1], "ThinkPad", 200)
    var authors: List<Int> = [0]  // Newest first.
    for _ in 0..8 {
      author = rng.below(3)
      if rng.below(2) == 0 {
        people[author].send(Server.history.send_message(repair.id, "No charge"))
      } else if author == 0 {
        repair.set_ceiling(repair.shown().plan.ceiling + 1)
      } else {
        people[author].send(Server.shop.add_step(repair.id, "Look", 0, ""))
      }

      authors.insert(0, author)
    }

    for reader, login in logins {
      for other in logins { _ = with_role(other, Role.all[rng.below(3)]) }
      tab = with_role(login, if reader == 0 { Role.all[rng.below(3)] } else { :technician })
        .open_tab("/jobs/{repair.id}")
      for line, author in authors {
        marks = tab.texts(css(".activity li:nth-child({line + 1}) .side"))
        expect marks.join("")
          == if author == reader { "" } else if author == 0 { "Customer" } else { "Shop" }
      }
    }
  })
}

// This needs Chromium.
test "on a phone, no name can be drawn where a mark is, or push its line's words away from it" {
  set_time_limit(3m)
  play(() => {
    tab = signed_in("admin").open_tab("/")
    tab.resize(390, 800)
    for number, name in false_names() {
      repair = check_in(joined("mal{number}", known_as: name), signed_in("admin"), "ThinkPad", 200)
      tab.visit("/jobs/{repair.id}")
      expect tab.texts(css(".activity .side")) == ["Customer"]
      (mark, words) = (tab.bounding_box(css(".activity .side")), tab.bounding_box(css(".deed")))
      expect 0.0 <= mark.x < mark.x + mark.width <= words.x < words.x + words.width <= 390.0
      expect words.height < 200.0
    }
  })
}
