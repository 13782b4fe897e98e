// Where a technician adds a step, and is told beforehand whether it will be cleared.
import icons { Icon }
import widgets/combobox
import ../../share/money { Amount, Usd, dollars }
import ../../share/plan { Plan }
import ../../src/prices
import ../../src/shop
import ./layout { Field, MoneyField }

pub view NewStepForm(id: Str, plan: Plan) {
  var title = ""
  var cost: Amount? = none

  <form
    class="card no-print"
    on.submit={
      // allow(unchecked-edit): the form adds a step, and an earlier one is only a suggestion.
      await Server.shop.add_step(id, form)
      form.reset()
      (@title, @cost) = ("", none)
    }
  >
    <div class="title-and-cost">
      <TitleField
        id="step-title"
        name="title"
        label="Next step"
        title={edit @title}
        cost={edit @cost}
      />
      <MoneyField label="Cost" name="cost" value={edit @cost}/>
    </div>
    <Field
      label="Why it's needed (optional)"
      name="reason"
      placeholder="The customer reads this"
      autocomplete="off"
    />
    <div class="row">
      <button><Icon name={icons.plus}/>"Add step"</button>
      <span class="muted forecast" role="status">
        if @cost is some(cost) { {forecast(plan, cost)} }
      </span>
    </div>
  </form>
}

// A step's title, which suggests earlier steps. Picking one fills in its cost too.
pub view TitleField(
  id: HtmlName,
  name: HtmlName,
  label: Str,
  edit title: Text,
  edit cost: Amount?,
) {
  live suggested = Server.prices.suggest(@title)

  <div class="title">
    <label for={id}>{label}</label>
    <combobox.Combobox
      id={id}
      name={name}
      popup_label="Earlier steps"
      required
      text={@title}
      options={@suggested else []}
      no_options=""
      on.input={@title = value}
      on.pick={(@title, @cost) = (value.title, value.cost)}
    >
      view row(price) {
        <span class="suggestion">{price.title} <b>{dollars(price.cost)}</b></span>
      }
    </combobox.Combobox>
  </div>
}

pub fn forecast(plan: Plan, cost: Usd) -> Text {
  if plan.request() is not none { return "It will wait behind the steps that are waiting." }
  if cost > plan.room() {
    return "It's {dollars(cost - plan.room())} over the ceiling, so it will wait."
  }

  "It fits, with {dollars(plan.room() - cost)} to spare."
}
