// Where a technician adds a step, and is told beforehand whether it will be cleared.
import icons { Icon }
import ../../share/money { Amount, Usd, dollars }
import ../../share/plan { Plan }
import ../../src/shop
import ./layout { Field, MoneyField }

pub view NewStepForm(id: Str, plan: Plan) {
  var typed_cost = ""

  <form
    id="new-step"
    class="card no-print"
    on.submit={
      await Server.shop.add_step(id, form)
      form.reset()
      @typed_cost = ""
    }
  >
    <div class="title-and-cost">
      <Field label="Next step" name="title" autocomplete="off" required/>
      <MoneyField label="Cost" name="cost" value={edit @typed_cost}/>
    </div>
    <Field
      label="Why it's needed (optional)"
      name="reason"
      placeholder="The customer reads this"
      autocomplete="off"
    />
    <div class="row">
      <button><Icon name={icons.plus}/>"Add step"</button>
      <span class="muted forecast" role="status">{forecast(plan, @typed_cost) else ""}</span>
    </div>
  </form>
}

fn forecast(plan: Plan, typed_cost: Str) -> Text? {
  cost = try Amount.of(try Usd.read(typed_cost.trim()))
  if plan.request() is not none { return "It will wait behind the steps that are waiting." }
  if cost > plan.room() {
    return "It's {dollars(cost - plan.room())} over the ceiling, so it will wait."
  }

  "It fits, with {dollars(plan.room() - cost)} to spare."
}
