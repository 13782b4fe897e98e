// What an email may say about a job. Only a Notice is queued, and it has no amounts, so there's
// nothing in it to go stale.
import ../share/money { Usd }
import ../share/plan {
  billed, cents_asked, cents_started, cents_to_start, cleared, first_waiting, has_begun, in_line,
  item_at, nothing_waits,
}
import ./job { Job }

pub type Notice = waiting | ready | reopened

pub type News =
  // `name` is a step's or a bundle's, and only a bundle can have begun.
  | waiting(name: Text, total: Usd, ceiling: Usd, is_begun: Bool)
  | ready(bill: Usd)
  | reopened(bill: Usd, ceiling: Usd)

// Returns none if the notice isn't true of the job as it stands.
pub fn news_for(notice: Notice, job: Job) -> News? {
  claim if result is some(news) { is_true(news, job) }
  claim match notice {
    :waiting if not nothing_waits(job.plan.steps) => result is some(:waiting(_, _, _, _))
    :ready if job.status is :ready => result is some(:ready(_))
    :reopened if job.status is :open => result is some(:reopened(_, _))
    else => result is none
  }

  // Nobody is told that work is over their ceiling when it isn't.
  claim if result is some(:waiting(_, total, _, _)) { total > job.plan.ceiling }

  (ceiling, steps) = (job.plan.ceiling, job.plan.steps)
  match notice {
    :waiting => {
      at = try first_waiting(steps)
      proof plan.an_item_is_what_is_asked(steps, at)
      item = item_at(steps, at)
      News.waiting(steps[at].item_name(), cleared(steps) + in_line(item), ceiling, has_begun(item))
    }
    :ready if job.status is :ready => News.ready(billed(steps))
    :reopened if job.status is :open => News.reopened(billed(steps), ceiling)
    else => none
  }
}

spec fn is_true(news: News, job: Job) -> Bool {
  steps = job.plan.steps
  match news {
    :waiting(name, total, ceiling, is_begun) => ceiling == job.plan.ceiling
      and any i, step in steps {
        step.stage is :waiting
          and nothing_waits(steps[..i])
          and name == (step.bundle?.name else step.title)
          and total.units == cents_started(steps) + cents_to_start(steps) + cents_asked(steps, i)
          and is_begun
            == (step.bundle is not none and any other in steps {
              other.bundle == step.bundle and other.stage is :started | :finished
            })
      }
    :ready(bill) => job.status is :ready and bill.units == cents_started(steps)
    :reopened(bill, ceiling) =>
      job.status is :open and bill.units == cents_started(steps) and ceiling == job.plan.ceiling
  }
}
