// The question before a customer stops their job.
import widgets/dialog
import ../../share/money { Usd, dollars }
import ../../share/plan { Plan, billed }
import ./effects { half_done_warnings }

// The warnings follow `plan`. The answer keeps to `bill`, so the amount can't change under a press.
pub view StopQuestion(plan: Plan, bill: Usd, on.answer: Bool) {
  <dialog.AlertDialog aria-label="Stop this job?" on.close={on.answer(false)}>
    <h2>"Stop this job?"</h2>
    <form on.submit={on.answer(true)}>
      for i, warning in half_done_warnings(plan, plan.once_stopped()) key i {
        <div class="alert warning typed" role="alert">{warning}</div>
      }
      <p class="muted" role="status">
        if billed(plan.steps) == bill {
          "You'll pay {dollars(bill)} for the work that's been started, and we won't start any more. This can't be undone."
        } else {
          "The bill is now {dollars(billed(plan.steps))}, so you can't stop at {dollars(bill)}. To stop at the new bill, close this and press “Stop the job” again."
        }
      </p>
      <footer>
        <button type="button" autofocus on.click={on.answer(false)}>"Keep going"</button>
        <button class="danger">"Stop at {dollars(bill)}"</button>
      </footer>
    </form>
  </dialog.AlertDialog>
}
