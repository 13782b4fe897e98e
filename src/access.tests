import calls { Edit, Seen }
import server/access_test { Customer }
import server/scenarios { TestClient, anonymous }
import server/two_worlds
import ../share/money { Amount }
import ../share/plan { Request, Terms }
import ./account { joined, signed_in }
import ./main { play }
import ./people { invited }
import ./scenes { Repair, busy_repair, check_in }
import ./customer
import ./history

// This fails if a user can see or change what's another's, or use what's only for staff. It finds
// each export by itself, including any that's added later.
test "each route keeps users apart" with scenarios {
  set_time_limit(5m)
  access_test.run(play, set_up_users, [
    :shared("/_calls/account/join"),
    :shared("/_calls/reset/*"),
  ])
}

// The test above lets a `:shared` route send anything. This one plays a scene twice, changing only
// a secret, and fails if any route then sends an outsider something different.
test "only staff can tell what a member's email address is" with scenarios {
  set_time_limit(5m)
  two_worlds.run(play, worlds => {
    (admin, (bo, _)) = (signed_in("admin"), invited("bo"))
    _ = worlds.secretly_either(
      owner: admin,
      outsiders: [bo, anonymous()],
      () => admin.post_call(Server.people.invite("Ann", "ann@example.com", :customer)),
      () => admin.post_call(Server.people.invite("Ann", "amy@example.com", :customer)),
    )
  })
}

test "another customer can't tell what a job's ceiling is" with scenarios {
  set_time_limit(5m)
  two_worlds.run(play, worlds => {
    (repair, bo) = (busy_repair(), joined("bo"))
    _ = check_in(bo, repair.technician, "iMac", 90)
    _ = worlds.secretly_either(
      owner: repair.customer,
      outsiders: [bo, anonymous()],
      () => repair.customer.post_call(
        Server.customer.set_ceiling(repair.id, Edit<Amount>.of(200, 150))
      ),
      () => repair.customer.post_call(
        Server.customer.set_ceiling(repair.id, Edit<Amount>.of(200, 900))
      ),
    )

    guess_at_ceiling(bo, repair)
  })
}

// `two_worlds` can't make up these calls, whose refusals might confirm a guess.
fn guess_at_ceiling(outsider: TestClient, repair: Repair) {
  _ = outsider.post_call(Server.customer.set_ceiling(repair.id, Edit<Amount>.of(150, 160)))
  _ = outsider.post_call(Server.customer.approve(repair.id, Seen.of(Request {
    waiting: [],
    ceiling: 0,
    replaces: 150,
  })))

  _ = outsider.post_call(Server.customer.turn_down(repair.id, 2, Seen<List<Terms>>.of([])))
}

test "another customer can't tell what's been written about a job" with scenarios {
  set_time_limit(5m)
  two_worlds.run(play, worlds => {
    (repair, bo) = (busy_repair(), joined("bo"))
    _ = worlds.secretly_either(
      owner: repair.customer,
      outsiders: [bo, anonymous()],
      () => repair.customer.post_call(Server.history.send_message(repair.id, "The PIN is 1234")),
      () => repair.customer.post_call(Server.history.send_message(repair.id, "The PIN is 9876")),
    )

    guess_at_ceiling(bo, repair)
  })
}

// List what a lower role may use after `except`, so that a route that's added later is refused too.
const only_for_managers = """
  /_calls/people/* except /_calls/people/list /_calls/people/invite /_calls/people/withdraw
  /_calls/people/set_disabled /_calls/people/disabled_ids
  """

// This is called for each of two users, on one server. If the test can't make an export work, it
// prints a line to add here, and a release waits for that.
fn set_up_users(name: Str) -> Customer {
  (user, signed_out, admin) = (joined(name), joined("old-{name}"), signed_in("admin"))
  expect signed_out.post("/_calls/sign_out", "").status() == 204
  ((clerk, _), (leaver, leaver_id)) =
    (invited("clerk-{name}", :technician), invited("left-{name}", :technician))

  // The test can't make up an approval, a turn-down or a stop by itself.
  repair = check_in(user, clerk, "{name}'s laptop", 50)
  repair.add("{name}'s screen", 80)
  user.send(Server.customer.approve(repair.id, repair.request()))
  repair.add("{name}'s battery", 60)
  repair.add_bundle("{name}'s recovery", [("{name}'s disk", 90), ("{name}'s restore", 60)])
  repair.turn_down(1)
  check_in(user, clerk, "{name}'s tablet", 50).stop(0)

  Customer {
    people: [user],
    staff: [copy admin, copy clerk],  // They may see every user's data.
    staff_only: ["/_calls/bench/*", "/_calls/people/*", "/_calls/prices/*", "/_calls/shop/*"],
    refused: [(signed_out, "/_calls/account/my_name"), (clerk, only_for_managers)],
    leavers: [(leaver, admin.new_call(Server.people.set_disabled(leaver_id, true)))],
  }
}
