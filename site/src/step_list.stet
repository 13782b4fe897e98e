// A job's steps, in the order that they were added.
import icons { Icon }
import ../../share/money { dollars }
import ../../share/plan { Plan, Step }
import ../../src/jobs { ShownJob }
import ./step_buttons { StepButtons }

pub view StepList(job: ShownJob, may_start: Bool) {
  if job.plan.steps.is_empty() {
    <p class="empty">
      if job.status is :open {
        "No steps yet. Each one appears here with its cost."
      } else {
        "No steps were added."
      }
    </p>
  } else {
    <ol class="steps">
      for position, step in job.plan.steps key position {
        <StepRow job={job} position={position} step={step} may_start={may_start}/>
      }
    </ol>
  }
}

view StepRow(job: ShownJob, position: Int, step: Step, may_start: Bool) {
  <li class="step {step.stage.name}" tabindex="-1">
    <span class="mark" aria-hidden="true">
      if step.stage is :finished { <Icon name={icons.check}/> } else { "{position + 1}" }
    </span>
    <div class="about">
      <strong class="typed">{step.title}</strong>
      if not step.reason.is_blank() { <p class="typed">{step.reason}</p> }
      <small class="stage">{stage_text(job.plan, position)}</small>
    </div>
    <div class="cost">
      <b>{dollars(step.cost)}</b>
      if step.cost != step.quoted { <small>"was {dollars(step.quoted)}"</small> }
    </div>
    if job.my_side is :shop and job.status is not :collected {
      <StepButtons id={job.id} position={position} step={step} may_start={may_start}/>
    }
  </li>
}

fn stage_text(plan: Plan, position: Int) -> Text {
  match plan.steps[position].stage {
    :waiting => "Waiting for a ceiling of {dollars(plan.ceiling_to_clear(position))}"
    :cleared => "Cleared to start"
    :started => "Started"
    :finished => "Finished"
    :withdrawn => "Withdrawn by the shop, no charge"
    :turned_down => "Turned down, no charge"
    :dropped => "Never started, no charge"
  }
}
