// Where a customer turns down a step, or what's in line of a bundle.
import calls { Seen }
import locale
import widgets/dialog
import ../../share/money { dollars }
import ../../share/plan { Plan, Terms, has_begun, has_step_in_line, in_line, item_at }
import ../../src/customer
import ./effects { HalfDoneWarnings, moved }

// Keep this drawn when the work leaves the line, so that an open question stays, and its answer is
// refused with the reason. `dialog.confirm` would go with the button, and not say why.
pub view TurnDownButton(id: Str, plan: Plan, position: Int) {
  var asked_of: Plan? = none

  <div class="step-buttons no-print">
    if has_step_in_line(item_at(plan.steps, position)) {
      <button
        class="small"
        aria-label="Turn down {plan.steps[position].item_name()}"
        on.click={@asked_of = plan}
      >
        "Turn down"
      </button>
    }
  </div>
  if @asked_of is some(then) {
    // The question follows the rest of the job, and keeps to the terms that it began with.
    terms = then.terms(position)
    <Question
      plan={if plan.terms(position) == terms { plan } else { then }}
      position={position}
      on.answer={
        if value { turn_down(id, position, terms) }
        @asked_of = none
      }
    />
  }
}

action turn_down(id: Text, position: Int, terms: List<Terms>) {
  overlap if running  // Every step shares this action.

  // allow(unchecked-edit): these are the very terms of the question, however long it was open.
  await Server.customer.turn_down(id, position, Seen.of(terms))
}

view Question(plan: Plan, position: Int, on.answer: Bool) {
  live name = plan.steps[position].item_name()
  live after = plan.once_turned_down(position)
  live freed = moved(plan, @after, :waiting, :cleared).map(title => Text("“{title}”"))

  <dialog.AlertDialog aria-label="Turn work down" on.close={on.answer(false)}>
    steps = item_at(plan.steps, position)
    <h2 class="typed">
      if has_begun(steps) { "Turn down the rest of “{@name}”?" } else { "Turn down “{@name}”?" }
    </h2>
    <form on.submit={on.answer(true)}>
      <HalfDoneWarnings was={plan} now={@after} may_change={false}/>
      <p class="typed" role="status">
        if @freed.is_empty() {
          "That clears no other step."
        } else {
          "{locale.list(@freed)} will then be cleared."
        }
      </p>
      <p class="muted">"Your bill and your ceiling stay as they are. This can't be undone."</p>
      <footer>
        <button class="danger">"Turn down {dollars(in_line(steps))}"</button>
        <button type="button" autofocus on.click={on.answer(false)}>"Keep it"</button>
      </footer>
    </form>
  </dialog.AlertDialog>
}
