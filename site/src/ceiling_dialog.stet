// Where a customer tries out a ceiling, and sees what it would clear before they save it.
import editing { Draft }
import locale
import widgets/dialog
import ../../share/money { Amount, dollars }
import ../../share/plan { Plan, billed, plan_for }
import ../../src/customer
import ../../src/jobs { ShownJob }
import ./effects { HalfDoneWarnings, moved }
import ./layout { MoneyField }
import ./meter { Meter }

pub view CeilingDialog(job: ShownJob, on.close) {
  var draft = Draft.of(job.plan.ceiling)
  live lowest = billed(job.plan.steps)

  <dialog.Dialog aria-label="Change your ceiling" on.close={on.close()}>
    <h2>"Change your ceiling"</h2>
    <form
      edits={edit @draft}
      key={job.id}
      on.submit={
        await Server.customer.set_ceiling(job.id, form)
        on.close()
      }
    >
      <MoneyField label="Fix it up to" value={edit @draft} autofocus/>
      if with_ceiling(job.plan, @draft.value()) is some(tried) {
        <Preview was={job.plan} now={tried}/>
      } else {
        <Meter plan={job.plan}/>
      }
      if @lowest > 0 {
        <p class="muted">
          "The lowest that you can go is {dollars(@lowest)}, for the work that's been started."
        </p>
      }
      <footer>
        <button class="primary">"Set ceiling"</button>
        <button type="button" on.click={on.close()}>"Cancel"</button>
      </footer>
    </form>
  </dialog.Dialog>
}

// Returns none for a ceiling that the server would refuse.
fn with_ceiling(plan: Plan, typed: Amount?) -> Plan? {
  ceiling = try typed
  if ceiling < billed(plan.steps) { none } else { plan_for(ceiling, plan.steps) }
}

view Preview(was: Plan, now: Plan) {
  <HalfDoneWarnings was={was} now={now}/>
  <Meter plan={now}/>
  <div class="effects" role="status">
    <Effect label="Clears" titles={moved(was, now, :waiting, :cleared)}/>
    <Effect label="Sends back to wait" titles={moved(was, now, :cleared, :waiting)}/>
    <Effect label="Leaves waiting" titles={moved(was, now, :waiting, :waiting)}/>
  </div>
}

view Effect(label: Str, titles: List<Text>) {
  if not titles.is_empty() {
    <p class="typed"><b>"{label}: "</b>{locale.list(titles)}</p>
  }
}
