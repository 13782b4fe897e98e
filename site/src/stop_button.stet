// Where a customer stops their job.
import calls { Seen }
import widgets/dialog
import widgets/toasts
import ../../share/money { Usd, dollars }
import ../../share/plan { Plan, billed }
import ../../src/customer
import ./effects { HalfDoneWarnings }

// Keep this drawn when the job stops being open, so that an open question can say why it closes.
pub view StopButton(id: Str, plan: Plan, is_open: Bool) {
  var asked_bill: Usd? = none  // The bill that an open question names.

  action stop(bill: Usd) {
    skip if running

    // allow(unchecked-edit): this is the very bill that the question named, however long it was open.
    await Server.customer.stop(id, Seen.of(bill))
  }

  task close_question {
    run while not is_open and @asked_bill is not none

    toasts.show("The job changed before you could answer “Stop this job?”", duration: 0s)
    @asked_bill = none
  }

  if is_open {
    <button
      aria-busy={stop.running}
      on.click={if not stop.running { @asked_bill = billed(plan.steps) }}
    >
      "Stop the job"
    </button>
  }
  if @asked_bill is some(bill) {
    <Question
      plan={plan}
      bill={bill}
      on.answer={
        if value { stop(bill) }
        @asked_bill = none
      }
    />
  }
}

// The warnings follow `plan`. The answer keeps to `bill`, so the amount can't change under a press.
view Question(plan: Plan, bill: Usd, on.answer: Bool) {
  <dialog.AlertDialog aria-label="Stop this job?" on.close={on.answer(false)}>
    <h2>"Stop this job?"</h2>
    <form on.submit={on.answer(true)}>
      <HalfDoneWarnings was={plan} now={plan.once_stopped()}/>
      <p class="muted" role="status">
        if billed(plan.steps) == bill {
          "You'll pay {dollars(bill)} for the work that's been started, and we won't start any more. This can't be undone."
        } else {
          "The bill is now {dollars(billed(plan.steps))}, so you can't stop at {dollars(bill)}. To stop at the new bill, close this and press “Stop the job” again."
        }
      </p>
      <footer>
        <button type="button" autofocus on.click={on.answer(false)}>"Keep going"</button>
        <button class="danger">"Stop at {dollars(bill)}"</button>
      </footer>
    </form>
  </dialog.AlertDialog>
}
