// Proves that a decision is saved at the amount that the person was shown. Nothing calls this.
// These claims aren't on the mutations themselves, where they'd get in the way of the rules' proof.
import calls { Edit, Seen }
import server/backend { Staff, Tx, User }
import ../share/money { Amount, Usd }
import ../share/plan {
  Plan, Reason, Request, Step, StepTitle, cents_started, cents_to_start, goes_with,
  is_same_but_for_clearing, nothing_waits,
}
import ./customer
import ./job { Computer, Job, Status }
import ./job_rules { contents }
import ./shop
import ./state { State }

spec fn saved_job(db: State, id: Str) -> Job? { db.jobs.row(id).map(stored => contents(stored)) }

spec fn stands_at(db: State, id: Str, status: Status, bill: Usd) -> Bool {
  saved_job(db, id) is some(job)
    and job.status == status
    and cents_started(job.plan.steps) == bill.units
}

pub fn checking_in(
  user: User,
  edit db: State,
  edit tx: Tx,
  computer: Computer,
  named: Amount,
) -> Text {
  claim if succeeds { saved_job(db, result)?.plan.ceiling == named }

  customer.check_in(user, edit db, edit tx, computer, named)
}

pub fn stopping(user: User, edit db: State, edit tx: Tx, id: Text, bill: Seen<Usd>) {
  claim if succeeds { stands_at(db, id, :stopped, bill.value) }

  // A customer can always walk away from their open job, unless its bill has just changed.
  claim succeeds
    == ((old db).jobs.row(id)?.owner == user.id and stands_at(old db, id, :open, bill.value))

  customer.stop(user, edit db, edit tx, id, bill)
}

pub fn approving(user: User, edit db: State, edit tx: Tx, id: Text, request: Seen<Request>) {
  claim if succeeds {
    saved_job(db, id) is some(job)
      and job.plan.ceiling == request.value.ceiling
      and nothing_waits(job.plan.steps)
  }

  proof if saved_job(db, id) is some(job) { a_raise_clears_all(job.plan) }
  customer.approve(user, edit db, edit tx, id, request)
}

// `shown` is the plan on the customer's screen, however old that is. Neither way of choosing a
// ceiling replaces one that they weren't looking at.
pub fn approving_from(user: User, edit db: State, edit tx: Tx, id: Text, shown: Plan) {
  claim if succeeds { saved_job(old db, id)?.plan.ceiling == shown.ceiling }

  // The button works whenever the customer's screen is up to date.
  claim if saved_job(old db, id) is some(job) and identical(job.plan, shown) {
    succeeds
      == ((old db).jobs.row(id)?.owner == user.id
        and job.status is :open
        and shown.request() is some(offer)
        and offer.can_be_met())
  }

  request = shown.request() else fail calls.invalid("The screen has no such button.")
  proof plan.a_request_is_a_raise(shown)
  customer.approve(user, edit db, edit tx, id, Seen.of(request))
}

proof fn a_raise_clears_all(saved: Plan) {
  claim if saved.request() is some(request) and Amount.of(request.ceiling) is some(ceiling) {
    ceiling > saved.ceiling and nothing_waits(plan.plan_for(ceiling, saved.steps).steps)
  }

  plan.a_request_is_a_raise(saved)
  if saved.request() is some(request) and Amount.of(request.ceiling) is some(ceiling) {
    plan.a_request_is_just_enough(saved, ceiling)
  }
}

pub fn setting_from(user: User, edit db: State, edit tx: Tx, id: Text, shown: Plan, typed: Amount) {
  claim if succeeds { saved_job(old db, id)?.plan.ceiling == shown.ceiling }
  claim if succeeds { saved_job(db, id)?.plan.ceiling == typed }

  // A customer can always have any ceiling that covers the work already started.
  claim if saved_job(old db, id) is some(job) and job.plan.ceiling == shown.ceiling {
    succeeds
      == ((old db).jobs.row(id)?.owner == user.id
        and job.status is :open
        and cents_started(job.plan.steps) <= typed.units)
  }

  _ = customer.set_ceiling(user, edit db, edit tx, id, Edit.of(shown.ceiling, typed))
}

pub fn turning_down_from(
  user: User,
  edit db: State,
  edit tx: Tx,
  id: Text,
  shown: Plan,
  position: Int,
) {
  proved require 0 <= position < shown.steps.size

  // A job's steps are never regrouped, so the screen and the saved job agree on that.
  proved require saved_job(db, id) is some(job)
    and job.plan.steps.size >= shown.steps.size
    and job.plan.steps[position].bundle == shown.steps[position].bundle

  // Just the steps that were in line on the screen are turned down, at the costs that it showed.
  claim if succeeds {
    saved_job(old db, id) is some(was)
      and saved_job(db, id) is some(now)
      and every i, step in shown.steps {
        if goes_with(shown.steps, position, i) {
          now.plan.steps[i].cost == step.cost
            and (now.plan.steps[i].stage is :started | :finished)
              == (step.stage is :started | :finished)
            and if step.stage is :waiting | :cleared { now.plan.steps[i].stage is :turned_down }
        } else {
          is_same_but_for_clearing(was.plan.steps[i], now.plan.steps[i])
        }
      }
  }

  // Nor is a step that was added since.
  claim if succeeds {
    saved_job(old db, id) is some(was)
      and saved_job(db, id) is some(now)
      and every i in shown.steps.size..was.plan.steps.size {
        is_same_but_for_clearing(was.plan.steps[i], now.plan.steps[i])
      }
  }

  // The button works whenever the customer's screen is up to date.
  claim if saved_job(old db, id) is some(job) and identical(job.plan, shown) {
    succeeds
      == ((old db).jobs.row(id)?.owner == user.id
        and job.status is :open
        and any i, step in shown.steps {
          goes_with(shown.steps, position, i) and step.stage is :waiting | :cleared
        })
  }

  proof if saved_job(db, id) is some(job) { terms_cover_the_item(shown, job.plan, position) }
  customer.turn_down(user, edit db, edit tx, id, position, Seen.of(shown.terms(position)))
}

proof fn terms_cover_the_item(shown: Plan, saved: Plan, position: Int) {
  require 0 <= position < shown.steps.size <= saved.steps.size
  require saved.steps[position].bundle == shown.steps[position].bundle
  claim every i in 0..shown.steps.size {
    goes_with(shown.steps, position, i) == goes_with(saved.steps, position, i)
  }

  claim if shown.terms(position) == saved.terms(position) {
    every i in 0..shown.steps.size {
      if goes_with(shown.steps, position, i) { shown.steps[i].terms() == saved.steps[i].terms() }
    }
  }

  claim plan.has_step_in_line(plan.item_at(shown.steps, position)) == any i, step in shown.steps {
    goes_with(shown.steps, position, i) and step.stage is :waiting | :cleared
  }
}

pub fn adding_as_done(
  staff: Staff,
  edit db: State,
  edit tx: Tx,
  id: Text,
  title: StepTitle,
  cost: Amount,
  reason: Reason,
) {
  // The job gains just that step, finished. No other step is sent back to wait, or changed at all.
  claim if succeeds {
    saved_job(old db, id) is some(was)
      and saved_job(db, id) is some(now)
      and now.plan.ceiling == was.plan.ceiling
      and now.plan.steps
        == was.plan.steps + [Step { title, reason, quoted: cost, cost, stage: :finished }]
      and cents_started(now.plan.steps) == cents_started(was.plan.steps) + cost.units
  }

  // It goes through just when the shop may add a step, and that step would be cleared.
  claim if staff.role >= 1 and (old db).jobs.row(id) is some(stored) {
    spec was = contents(stored)
    succeeds
      == (stored.owner != old tx.user_id
        and (old tx).members.get(stored.owner)?.disabled != true
        and was.status is :open
        and was.plan.steps.size < 200
        and nothing_waits(was.plan.steps)
        and cents_started(was.plan.steps) + cents_to_start(was.plan.steps) + cost.units
          <= was.plan.ceiling.units)
  }

  shop.add_step(staff, edit db, edit tx, id, title, cost, reason, is_done: true)
}

pub fn handing_back(staff: Staff, edit db: State, edit tx: Tx, id: Text, bill: Seen<Usd>) {
  claim if succeeds { stands_at(db, id, :collected, bill.value) }

  // Once a job has ended, the shop can always hand back someone else's computer at the right bill.
  claim if staff.role >= 1 and (old db).jobs.row(id)?.owner != old tx.user_id {
    succeeds
      == (stands_at(old db, id, :ready, bill.value) or stands_at(old db, id, :stopped, bill.value))
  }

  shop.hand_back(staff, edit db, edit tx, id, bill)
}
