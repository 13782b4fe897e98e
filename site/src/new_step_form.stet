// Where a technician adds a step, and is told beforehand whether it will be cleared.
import icons { Icon }
import widgets/combobox
import ../../share/money { Amount, dollars }
import ../../share/plan { Plan }
import ../../src/prices
import ../../src/shop
import ./layout { Field, MoneyField }

pub view NewStepForm(id: Str, plan: Plan) {
  var title = ""
  var cost: Amount? = none
  live suggested = Server.prices.suggest(@title)

  <form
    class="card no-print"
    on.submit={
      // allow(unchecked-edit): the form adds a step, and an earlier one is only a suggestion.
      await Server.shop.add_step(id, form)
      form.reset()
      (@title, @cost) = ("", none)
    }
  >
    <div class="title-and-cost">
      <div class="title">
        <label for="step-title">"Next step"</label>
        <combobox.Combobox
          id="step-title"
          name="title"
          popup_label="Earlier steps"
          required
          text={@title}
          options={@suggested else []}
          no_options=""
          on.input={@title = value}
          on.pick={(@title, @cost) = (value.title, value.cost)}
        >
          view row(price) {
            <span class="suggestion">{price.title} <b>{dollars(price.cost)}</b></span>
          }
        </combobox.Combobox>
      </div>
      <MoneyField label="Cost" name="cost" value={edit @cost}/>
    </div>
    <Field
      label="Why it's needed (optional)"
      name="reason"
      placeholder="The customer reads this"
      autocomplete="off"
    />
    <div class="row">
      <button><Icon name={icons.plus}/>"Add step"</button>
      <span class="muted forecast" role="status">
        if @cost is some(cost) { {forecast(plan, cost)} }
      </span>
    </div>
  </form>
}

fn forecast(plan: Plan, cost: Amount) -> Text {
  if plan.request() is not none { return "It will wait behind the steps that are waiting." }
  if cost > plan.room() {
    return "It's {dollars(cost - plan.room())} over the ceiling, so it will wait."
  }

  "It fits, with {dollars(plan.room() - cost)} to spare."
}
