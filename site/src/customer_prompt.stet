// What a customer is told about their job, and the choices that they have.
import calls
import locale
import widgets/toasts
import ../../share/money { dollars }
import ../../share/plan { Request, Step, billed }
import ../../src/customer
import ../../src/jobs { ShownJob }
import ./ceiling_dialog { CeilingDialog }
import ./prompt { Prompt }
import ./stop_button { StopButton }

pub view CustomerPrompt(job: ShownJob) {
  live news = news_of(job)
  var is_changing_ceiling = false

  <Prompt phase={job.phase} headline={@news.0} detail={@news.1}>
    if job.status is :open {
      if job.plan.request() is some(request) and request.can_be_met() {
        <ApproveButton id={job.id} request={request}/>
      }
      <button on.click={@is_changing_ceiling = true}>"Change ceiling"</button>
    }
    <StopButton id={job.id} plan={job.plan} is_open={job.status is :open}/>
  </Prompt>
  if @is_changing_ceiling {
    <CeilingDialog job={job} on.close={@is_changing_ceiling = false}/>
  }
}

// Returns a headline, and a sentence to go under it.
fn news_of(job: ShownJob) -> (Text, Text) {
  if job.plan.request() is some(request) {
    over = dollars(request.ceiling - job.plan.ceiling)
    caveat = if request.can_be_met() {
      ""
    } else {
      " A ceiling can't be over $100,000, so write to the shop."
    }

    return (
      "{request.waiting.size.with_noun("step is", "steps are")} waiting for you",
      "{name_steps(request.waiting)} would take the job {over} over your ceiling.{caveat} You can turn down work that you don't want, under Steps.",
    )
  }

  (bill, ceiling) = (dollars(billed(job.plan.steps)), dollars(job.plan.ceiling))
  match job.status {
    :open =>
      ("There's nothing you need to do", "We'll ask you only if the work would go over {ceiling}.")
    :ready => ("Your computer is ready", "Come and pick it up. There's {bill} to pay.")
    :stopped => ("You stopped this job", "Come and pick up your computer. There's {bill} to pay.")
    :collected => ("You've picked up this computer", "You paid {bill}. Thank you.")
  }
}

// A bundle is named once, in place of its steps.
fn name_steps(steps: [Step]) -> Text {
  var names = List<Text>()
  for i, step in steps {
    is_named = i > 0 and step.bundle is not none and step.bundle == steps[i - 1].bundle
    if not is_named { names.push("“{step.item_name()}”") }
  }

  if names.size > 3 { "They" } else { locale.list(names) }
}

view ApproveButton(id: Str, request: Request) {
  live decision = calls.deciding_on(request)

  <button
    class="primary"
    on.click={
      await Server.customer.approve(id, @decision.seen)
      toasts.show("Your ceiling has been raised.", kind: :success)
    }
  >
    "Raise to {dollars(request.ceiling)}"
  </button>
}
