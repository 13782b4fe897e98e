// What the scenes share: a job, and what its two people do with it. For its screen and its email,
// see screens.tests and mailbox.tests.
import calls { Edit, Seen }
import tasks
import test_tabs { BrowserTab }
import server/scenarios { TestClient }
import ../share/money { Amount, Usd }
import ../share/plan { BundleName, Plan, Request, Stage, StepTitle, Terms, billed, cleared }
import ./account { joined }
import ./customer
import ./event { Event, Message }
import ./history
import ./job { Computer, Model }
import ./jobs { ShownJob }
import ./people { id_of, invited }
import ./prices
import ./shop
import ./steps { NewStep }

// A job, and the two people who deal with it.
pub data Repair { id: Text, customer: TestClient, technician: TestClient }

// Ann checks in a laptop, for Tom to work on.
pub fn new_repair(ceiling: Amount) -> Repair {
  check_in(joined("ann"), invited("tom", :technician).0, "ThinkPad", ceiling)
}

pub fn check_in(
  customer: TestClient,
  technician: TestClient,
  model: Model,
  ceiling: Amount,
) -> Repair {
  computer = Computer { kind: :laptop, model, problem: "It won't start." }
  Repair { id: customer.send(Server.customer.check_in(computer, ceiling)), customer, technician }
}

// Under a ceiling of $200, this has $40 finished, $65.50 started and $30 cleared. A $120 step
// waits, with a $10 one behind it.
pub fn busy_repair() -> Repair {
  repair = new_repair(200)
  repair.add("Diagnosis", 40)
  repair.add("Battery", 65.50)
  repair.add("Fan", 30)
  repair.add("Screen", 120)
  repair.add("Cleaning", 10)
  repair.complete(0)
  repair.start(1)
  repair
}

// Under a ceiling of $200, this has just one step, which is $40 and finished.
pub fn diagnosed_repair() -> Repair {
  repair = new_repair(200)
  repair.add("Diagnosis", 40)
  repair.complete(0)
  repair
}

// Under a ceiling of $200, this has $40 finished. A bundle of $150 and $80 waits, with a $10 step
// behind it.
pub fn bundled_repair() -> Repair {
  repair = diagnosed_repair()
  repair.add_bundle("New screen", [("Order screen", 150), ("Fit screen", 80)])
  repair.add("Cleaning", 10)
  repair
}

pub fn Repair.add_bundle(self, name: BundleName, parts: [(StepTitle, Amount)]) {
  added = parts.map(((title, cost)) => NewStep { title, cost, reason: "" })
  @technician.send(Server.shop.add_bundle(@id, name, added))
}

// Adds free steps until the job has this many.
pub fn Repair.fill_to(self, size: Int) {
  var left = size - @stages().size
  while left > 0 {
    count = min(left, 20)
    if count == 1 { @add("Look", 0) } else { @add_bundle("Looks", List.filled(count, ("Look", 0))) }
    left -= count
  }
}

pub fn Repair.withdraw_bundle(self, position: Int) {
  @technician.send(Server.shop.withdraw_bundle(@id, position))
}

pub fn Repair.add(self, title: StepTitle, cost: Amount) {
  @technician.send(Server.shop.add_step(@id, title, cost, ""))
}

pub fn Repair.add_done(self, title: StepTitle, cost: Amount) {
  @technician.send(Server.shop.add_step(@id, title, cost, "", is_done: true))
}

pub fn Repair.start(self, position: Int) { @technician.send(Server.shop.start_step(@id, position)) }

pub fn Repair.finish(self, position: Int) {
  @technician.send(Server.shop.finish_step(@id, position))
}

pub fn Repair.complete(self, position: Int) {
  @start(position)
  @finish(position)
}

pub fn Repair.withdraw(self, position: Int) {
  @technician.send(Server.shop.withdraw_step(@id, position))
}

pub fn Repair.set_cost(self, position: Int, cost: Amount) {
  change = Edit.of(@shown().plan.steps[position].cost, cost)
  _ = @technician.send(Server.shop.lower_cost(@id, position, change))
}

pub fn Repair.set_ceiling(self, ceiling: Amount) {
  _ = @customer.send(Server.customer.set_ceiling(@id, Edit.of(@shown().plan.ceiling, ceiling)))
}

pub fn Repair.terms(self, position: Int) -> Seen<List<Terms>> {
  Seen.of(@shown().plan.terms(position))
}

pub fn Repair.turn_down(self, position: Int) {
  @customer.send(Server.customer.turn_down(@id, position, @terms(position)))
}

pub fn Repair.stop(self, bill: Usd) { @customer.send(Server.customer.stop(@id, Seen.of(bill))) }

pub fn Repair.mark_ready(self) { @technician.send(Server.shop.mark_ready(@id)) }

pub fn Repair.reopen(self) { @technician.send(Server.shop.reopen(@id)) }

pub fn Repair.hand_back(self, bill: Usd) {
  @technician.send(Server.shop.hand_back(@id, Seen.of(bill)))
}

// The technician writes to Ann.
pub fn Repair.write(self, message: Message) {
  @technician.send(Server.history.send_message(@id, message))
}

// The technician disables Ann, or enables her.
pub fn Repair.set_disabled(self, is_disabled: Bool) {
  _ = @technician.send(Server.people.set_disabled(id_of(@technician, "ann"), is_disabled))
}

pub fn Repair.request(self) -> Seen<Request> {
  Seen.of(@shown().plan.request() else panic("nothing is waiting"))
}

// Tom asks, since Ann is signed out once she's been disabled.
pub fn Repair.shown(self) -> ShownJob { @technician.send(Server.jobs.one(@id)) }

pub fn Repair.stages(self) -> List<Stage> { @shown().plan.steps.map(step => step.stage) }

// The bill for walking away, what's cleared and the ceiling.
pub fn Repair.totals(self) -> (Usd, Usd, Usd) {
  Plan { ceiling, steps } = @shown().plan
  (billed(steps), cleared(steps), ceiling)
}

// Newest first.
pub fn Repair.events(self) -> List<Event> {
  @technician.send(Server.history.list(@id)).map(line => line.event)
}

// The titles and costs that the technician is offered.
pub fn Repair.suggested(self, typed: Str) -> List<(Text, Amount)> {
  @technician.send(Server.prices.suggest(typed)).map(price => (price.title, price.cost))
}

pub fn Repair.customers_tab(self) -> BrowserTab { @customer.open_tab("/jobs/{@id}") }

pub fn Repair.technicians_tab(self) -> BrowserTab { @technician.open_tab("/jobs/{@id}") }

// Has two people act at once, in every order that the simulation finds, with either setting off
// first. `check` is given what each of them returned.
pub fn at_once<T>(one: concurrent fn() -> T, other: concurrent fn() -> T, check: fn(T, T)) {
  ones_turn = each(0, 1)
  simulate(only: [], () => {
    results = tasks.map_index(2, turn => if turn == ones_turn { one() } else { other() })
    check(results[ones_turn], results[1 - ones_turn])
  })
}
