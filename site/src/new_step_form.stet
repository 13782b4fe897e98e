// Where a technician adds a step, and is told beforehand whether it will be cleared.
import icons { Icon }
import widgets/combobox
import ../../share/money { Amount, Usd, dollars }
import ../../share/plan { Plan, billed, too_many_steps }
import ../../src/prices
import ../../src/shop
import ./layout { Field, MoneyField }

// Keep this drawn while no step may be added. The vars then bring back what was typed, and the
// <form> remembers a try that may have been saved. A new one would send that step again unasked.
pub view NewStepForm(id: Str, plan: Plan, may_add: Bool) {
  var title = ""
  var cost: Amount? = none
  var reason = ""
  var is_done = false

  <form
    class="card no-print"
    hidden={not may_add}
    on.submit={
      // allow(unchecked-edit): the form adds a step, and an earlier one is only a suggestion.
      await Server.shop.add_step(id, form)
      form.reset()
      (@title, @cost, @reason, @is_done) = ("", none, "", false)
    }
  >
    // The page quotes what was typed when the fields go.
    if may_add {
      <div class="title-and-cost">
        <TitleField
          id="step-title"
          name="title"
          label="Next step"
          title={edit @title}
          cost={edit @cost}
        />
        <MoneyField label="Cost" name="cost" value={edit @cost}/>
      </div>
      <Field
        label="Why it's needed (optional)"
        name="reason"
        value={edit @reason}
        placeholder="The customer reads this"
        autocomplete="off"
      />
      <label><input type="checkbox" name="is_done" checked={edit @is_done}/> "Already done"</label>
      <div class="row">
        <button><Icon name={icons.plus}/>"Add step"</button>
        <span class="muted forecast" role="status">
          if not plan.can_take(1) {
            {too_many_steps}
          } else if @cost is some(cost) {
            if @is_done { {done_forecast(plan, cost)} } else { {forecast(plan, cost)} }
          }
        </span>
      </div>
    }
  </form>
}

// A step's title, which suggests earlier steps. Picking one fills in its cost too.
pub view TitleField(
  id: HtmlName,
  name: HtmlName,
  label: Str,
  edit title: Text,
  edit cost: Amount?,
) {
  live suggested = Server.prices.suggest(@title)

  <div class="title">
    <label for={id}>{label}</label>
    <combobox.Combobox
      id={id}
      name={name}
      popup_label="Earlier steps"
      required
      text={@title}
      options={@suggested else []}
      no_options=""
      on.input={@title = value}
      on.pick={(@title, @cost) = (value.title, value.cost)}
    >
      view row(price) {
        <span class="suggestion">{price.title} <b>{dollars(price.cost)}</b></span>
      }
    </combobox.Combobox>
  </div>
}

pub fn forecast(plan: Plan, cost: Usd) -> Text {
  if plan.request() is not none { return "It will wait behind the steps that are waiting." }
  if cost > plan.room() {
    return "It's {dollars(cost - plan.room())} over the ceiling, so it will wait."
  }

  "It fits, with {dollars(plan.room() - cost)} to spare."
}

fn done_forecast(plan: Plan, cost: Usd) -> Text {
  refusal = "so it can't be added as already done."
  if plan.request() is not none { return "It would be behind a step that's waiting, {refusal}" }
  if cost > plan.room() {
    return "It's {dollars(cost - plan.room())} over the ceiling, {refusal}"
  }

  "The bill will come to {dollars(billed(plan.steps) + cost)}."
}
