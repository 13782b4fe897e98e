// What a customer's choice would do to their steps, so that they can be told before they make it.
import ../../share/money { dollars }
import ../../share/plan { Plan, Stage, billed, has_begun, item_at }

// The titles of the steps that would go from one stage to the other.
pub fn moved(was: Plan, now: Plan, from: Stage, to: Stage) -> List<Text> {
  var titles = List<Text>()
  for i, step in was.steps {
    if step.stage == from and now.steps[i].stage == to { titles.push(step.title) }
  }

  titles
}

// If they `may_change` while their question is open, a screen reader announces each as it comes.
pub view HalfDoneWarnings(was: Plan, now: Plan, may_change: Bool = true) {
  for i, warning in half_done_warnings(was, now) key i {
    <div class="alert warning typed" role={if may_change { "alert" }}>
      {warning}
    </div>
  }
}

// A sentence for each started bundle whose other steps would be dropped, turned down or sent back
// to wait.
fn half_done_warnings(was: Plan, now: Plan) -> List<Text> {
  var warnings = List<Text>()
  for at, step in was.steps {
    bundle = step.bundle else continue
    if at != bundle.first { continue }
    steps = item_at(was.steps, at)
    is_set_back = any i in bundle.first..bundle.end {
      now.steps[i].stage != was.steps[i].stage and now.steps[i].stage is not :cleared
    }

    if is_set_back and has_begun(steps) {
      warnings.push(
        "“{bundle.name}” would be left half done, with {dollars(billed(steps))} to pay for it."
      )
    }
  }

  warnings
}
