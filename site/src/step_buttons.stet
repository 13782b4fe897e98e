// What a technician can do to one step, or to a whole bundle.
import editing { Draft }
import icons { Icon }
import widgets/dialog
import widgets/menus
import ../../share/plan { Bundle, Step, has_step_in_line }
import ../../src/shop
import ./layout { MoneyField }

pub view StepButtons(id: Str, position: Int, step: Step, may_start: Bool) {
  var is_repricing = false

  <div class="step-buttons no-print">
    if step.stage is :cleared and may_start {
      <button
        class="small"
        aria-label="Start {step.title}"
        on.click={await Server.shop.start_step(id, position)}
      >
        <Icon name={icons.play}/>"Start"
      </button>
    }
    if step.stage is :started {
      <button
        class="small"
        aria-label="Finish {step.title}"
        on.click={await Server.shop.finish_step(id, position)}
      >
        <Icon name={icons.check}/>"Finish"
      </button>
    }
    if not step.stage.is_called_off() {
      <menus.Menu class="ghost icon small" aria-label="More for {step.title}">
        view label() { <Icon name={icons.ellipsis}/> }
        <menus.MenuItem on.click={@is_repricing = true}>"Lower the cost"</menus.MenuItem>
        if step.stage.is_in_line() {
          <menus.MenuItem on.click={withdraw(id, position, step.title)}>"Withdraw"</menus.MenuItem>
        }
      </menus.Menu>
    }
  </div>
  if @is_repricing {
    <CostDialog id={id} position={position} step={step} on.close={@is_repricing = false}/>
  }
}

action withdraw(id: Text, position: Int, title: Text) {
  overlap if running  // Every step shares this action.

  is_sure = await dialog.confirm(
    "Withdraw “{title}”?",
    detail: "It won't be done or charged for. If you add it again, it goes to the back of the line.",
    accept: "Withdraw it",
    is_destructive: true,
  )

  if is_sure { await Server.shop.withdraw_step(id, position) }
}

pub view WithdrawBundleButton(id: Str, bundle: Bundle, steps: [Step]) {
  <div class="step-buttons no-print">
    if has_step_in_line(steps) {
      <button
        class="small"
        aria-label="Withdraw {bundle.name}"
        on.click={withdraw_bundle(id, bundle)}
      >
        "Withdraw"
      </button>
    }
  </div>
}

action withdraw_bundle(id: Text, bundle: Bundle) {
  overlap if running

  is_sure = await dialog.confirm(
    "Withdraw “{bundle.name}”?",
    detail: "Its steps that haven't been started won't be done or charged for. If you add them again, they go to the back of the line.",
    accept: "Withdraw them",
    is_destructive: true,
  )

  if is_sure { await Server.shop.withdraw_bundle(id, bundle.first) }
}

view CostDialog(id: Str, position: Int, step: Step, on.close) {
  var draft = Draft.of(step.cost)

  <dialog.Dialog aria-label="Lower a cost" on.close={on.close()}>
    <h2 class="typed">"Lower the cost of “{step.title}”"</h2>
    <form
      edits={edit @draft}
      key={position}
      on.submit={
        await Server.shop.lower_cost(id, position, form)
        on.close()
      }
    >
      <MoneyField label="New cost" value={edit @draft} autofocus/>
      <p class="muted">
        "A cost can only go down. If the work comes to more, add the extra as a new step."
      </p>
      <footer>
        <button class="primary">"Save"</button>
        <button type="button" on.click={on.close()}>"Cancel"</button>
      </footer>
    </form>
  </dialog.Dialog>
}
