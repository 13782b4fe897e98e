// Proves that a decision is saved at the amount that the person was shown. Nothing calls this.
// These claims aren't on the mutations themselves, where they'd get in the way of the rules' proof.
import calls { Edit, Seen }
import server/backend { Staff, Tx, User }
import ../share/money { Amount, Usd }
import ../share/plan { Plan, Request, cents_started, nothing_waits }
import ./customer
import ./job { Computer, Job, Status }
import ./job_rules { contents }
import ./shop
import ./state { State }

spec fn saved_job(db: State, id: Str) -> Job? { db.jobs.row(id).map(stored => contents(stored)) }

spec fn stands_at(db: State, id: Str, status: Status, bill: Usd) -> Bool {
  saved_job(db, id) is some(job)
    and job.status == status
    and cents_started(job.plan.steps) == bill.units
}

pub fn checking_in(
  user: User,
  edit db: State,
  edit tx: Tx,
  computer: Computer,
  named: Amount,
) -> Text {
  claim if succeeds { saved_job(db, result)?.plan.ceiling == named }

  customer.check_in(user, edit db, edit tx, computer, named)
}

pub fn stopping(user: User, edit db: State, edit tx: Tx, id: Text, bill: Seen<Usd>) {
  claim if succeeds { stands_at(db, id, :stopped, bill.value) }

  // A customer can always walk away from their open job, unless its bill has just changed.
  claim succeeds
    == ((old db).jobs.row(id)?.owner == user.id and stands_at(old db, id, :open, bill.value))

  customer.stop(user, edit db, edit tx, id, bill)
}

pub fn approving(user: User, edit db: State, edit tx: Tx, id: Text, request: Seen<Request>) {
  claim if succeeds {
    saved_job(db, id) is some(job)
      and job.plan.ceiling == request.value.ceiling
      and nothing_waits(job.plan.steps)
  }

  customer.approve(user, edit db, edit tx, id, request)
}

// `shown` is the plan on the customer's screen, however old that is. Neither way of choosing a
// ceiling replaces one that they weren't looking at.
pub fn approving_from(user: User, edit db: State, edit tx: Tx, id: Text, shown: Plan) {
  claim if succeeds { saved_job(old db, id)?.plan.ceiling == shown.ceiling }

  // The button works whenever the customer's screen is up to date.
  claim if saved_job(old db, id) is some(job) and identical(job.plan, shown) {
    succeeds
      == ((old db).jobs.row(id)?.owner == user.id
        and job.status is :open
        and shown.request() is some(offer)
        and offer.can_be_met())
  }

  request = shown.request() else fail calls.invalid("The screen has no such button.")
  customer.approve(user, edit db, edit tx, id, Seen.of(request))
}

pub fn setting_from(user: User, edit db: State, edit tx: Tx, id: Text, shown: Plan, typed: Amount) {
  claim if succeeds { saved_job(old db, id)?.plan.ceiling == shown.ceiling }
  claim if succeeds { saved_job(db, id)?.plan.ceiling == typed }

  // A customer can always have any ceiling that covers the work already started.
  claim if saved_job(old db, id) is some(job) and job.plan.ceiling == shown.ceiling {
    succeeds
      == ((old db).jobs.row(id)?.owner == user.id
        and job.status is :open
        and cents_started(job.plan.steps) <= typed.units)
  }

  _ = customer.set_ceiling(user, edit db, edit tx, id, Edit.of(shown.ceiling, typed))
}

pub fn handing_back(staff: Staff, edit db: State, edit tx: Tx, id: Text, bill: Seen<Usd>) {
  claim if succeeds { stands_at(db, id, :collected, bill.value) }

  // Once a job has ended, the shop can always hand back someone else's computer at the right bill.
  claim if staff.role >= 1 and (old db).jobs.row(id)?.owner != old tx.user_id {
    succeeds
      == (stands_at(old db, id, :ready, bill.value) or stands_at(old db, id, :stopped, bill.value))
  }

  shop.hand_back(staff, edit db, edit tx, id, bill)
}
