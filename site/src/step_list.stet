// A job's steps, in the order that they were added.
import icons { Icon }
import ../../share/money { dollars }
import ../../share/plan { Bundle, Plan, Step, item_at, planned }
import ../../src/jobs { ShownJob }
import ./step_buttons { StepButtons, WithdrawBundleButton }
import ./turn_down_button { TurnDownButton }

pub view StepList(job: ShownJob, may_start: Bool) {
  if job.plan.steps.is_empty() {
    <p class="empty">
      if job.status is :open {
        "No steps yet. Each one appears here with its cost."
      } else {
        "No steps were added."
      }
    </p>
  } else {
    <ol class="steps">
      for position, step in job.plan.steps key position {
        match step.bundle {
          none => <StepRow job={job} position={position} step={step} may_start={may_start}/>
          some(bundle) => if bundle.first == position {
            <BundleRows job={job} bundle={bundle} may_start={may_start}/>
          }
        }
      }
    </ol>
  }
}

view BundleRows(job: ShownJob, bundle: Bundle, may_start: Bool) {
  <li class="bundle" tabindex="-1">
    steps = item_at(job.plan.steps, bundle.first)
    <header>
      <div class="about">
        <h3 class="typed">{bundle.name}</h3>
        if steps.any(step => step.stage is :waiting) {
          <small class="stage">{ceiling_needed(job.plan, bundle.first)}</small>
        }
      </div>
      <div class="cost"><b class="total">{dollars(planned(steps))}</b><small>"in all"</small></div>
      if job.my_side is :shop and job.status is not :collected {
        <WithdrawBundleButton id={job.id} bundle={bundle} steps={steps}/>
      }
      if job.my_side is :customer and job.status is :open {
        <TurnDownButton id={job.id} plan={job.plan} position={bundle.first}/>
      }
    </header>
    <ol class="steps">
      for i, step in steps key i {
        <StepRow job={job} position={bundle.first + i} step={step} may_start={may_start}/>
      }
    </ol>
  </li>
}

view StepRow(job: ShownJob, position: Int, step: Step, may_start: Bool) {
  <li class="step {step.stage.name}" tabindex="-1">
    <span class="mark" aria-hidden="true">
      if step.stage is :finished { <Icon name={icons.check}/> } else { "{position + 1}" }
    </span>
    <div class="about">
      <strong class="typed">{step.title}</strong>
      if not step.reason.is_blank() { <p class="typed">{step.reason}</p> }
      <small class="stage">{stage_text(job.plan, position)}</small>
    </div>
    <div class="cost">
      <b>{dollars(step.cost)}</b>
      if step.cost != step.quoted { <small>"was {dollars(step.quoted)}"</small> }
    </div>
    if job.my_side is :shop and job.status is not :collected {
      <StepButtons id={job.id} position={position} step={step} may_start={may_start}/>
    }
    if job.my_side is :customer and job.status is :open {
      if step.bundle is none {
        <TurnDownButton id={job.id} plan={job.plan} position={position}/>
      } else {
        <div class="step-buttons no-print"></div>  // This keeps the costs in one column.
      }
    }
  </li>
}

fn stage_text(plan: Plan, position: Int) -> Text {
  match plan.steps[position].stage {
    :waiting if plan.steps[position].bundle is not none => "Waiting with its bundle"
    :waiting => ceiling_needed(plan, position)
    :cleared => "Cleared to start"
    :started => "Started"
    :finished => "Finished"
    :withdrawn => "Withdrawn by the shop, no charge"
    :turned_down => "Turned down, no charge"
    :dropped => "Never started, no charge"
  }
}

fn ceiling_needed(plan: Plan, position: Int) -> Text {
  "Waiting for a ceiling of {dollars(plan.ceiling_to_clear(position))}"
}
