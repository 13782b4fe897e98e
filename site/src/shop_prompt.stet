// What a technician is told about a job, and the buttons that close it.
import calls { Seen }
import widgets/dialog
import ../../share/money { dollars }
import ../../share/plan { billed }
import ../../src/jobs { ShownJob }
import ../../src/shop
import ./prompt { Prompt }

pub view ShopPrompt(job: ShownJob, is_customer_disabled: Bool) {
  live news = news_of(job, is_customer_disabled)

  <Prompt phase={job.phase} headline={@news.0} detail={@news.1}>
    if job.status is :open and not is_customer_disabled {
      <button class.primary={job.phase is :checked_in} on.click={Window.focus("step-title")}>
        "Add a step"
      </button>
    }
    if job.status is :open and not job.plan.has_work_left() {
      <button
        class.primary={job.phase is :in_progress}
        on.click={await Server.shop.mark_ready(job.id)}
      >
        "Mark as ready"
      </button>
    }
    if job.status is :ready | :stopped {
      <button class="primary" on.click={await hand_back(job)}>"Hand it back"</button>
    }
    if job.status is :ready {
      <button on.click={await Server.shop.reopen(job.id)}>"Reopen"</button>
    }
  </Prompt>
}

// Returns a headline, and a sentence to go under it.
fn news_of(job: ShownJob, is_customer_disabled: Bool) -> (Text, Text) {
  (name, room, bill) =
    (job.customer_name, dollars(job.plan.room()), dollars(billed(job.plan.steps)))
  match job.phase {
    :checked_in | :in_progress | :waiting if is_customer_disabled =>
      ("No step can be added or started", "That has to wait until {name} is enabled.")
    :checked_in =>
      ("This one needs a diagnosis", "{name} will pay up to {room} without being asked.")
    :in_progress if job.plan.has_work_left() =>
      ("Every step is cleared", "There's room for {room} more.")
    :in_progress => ("There's no work left", "Add another step, or mark the computer as ready.")
    :waiting => (
      "Waiting for {name}",
      "Only they can raise the ceiling or turn work down. Any step that's cleared can go ahead meanwhile.",
    )
    :ready => ("Ready for {name} to pick up", "There's {bill} to pay.")
    :stopped => ("{name} stopped this job", "No more work may be started. There's {bill} to pay.")
    :collected => ("{name} has picked this up", "They paid {bill}.")
  }
}

fn hand_back(job: ShownJob) {
  bill = billed(job.plan.steps)
  is_paid = await dialog.confirm(
    "Has {job.customer_name} paid {dollars(bill)}?",
    detail: "Once the computer is handed back, the job can't be changed.",
    accept: "Paid and handed back",
  )

  // allow(unchecked-edit): this is the very bill that the question named, however long it was open.
  if is_paid { await Server.shop.hand_back(job.id, Seen.of(bill)) }
}
