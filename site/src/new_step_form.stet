// Where a technician adds a step, and is told beforehand whether it will be cleared.
import icons { Icon }
import ../../share/money { Amount }
import ../../share/plan { Plan }
import ../../src/shop
import ./forecast { forecast }
import ./layout { Field, MoneyField }
import ./title_field { TitleField }

// Keep this drawn while no step may be added. The vars then bring back what was typed, and the
// <form> remembers a try that may have been saved. A new one would send that step again unasked.
pub view NewStepForm(id: Str, plan: Plan, may_add: Bool) {
  var title = ""
  var cost: Amount? = none
  var reason = ""
  var is_done = false

  <form
    class="card no-print"
    hidden={not may_add}
    on.submit={
      // allow(unchecked-edit): the form adds a step, and an earlier one is only a suggestion.
      await Server.shop.add_step(id, form)
      form.reset()
      (@title, @cost, @reason, @is_done) = ("", none, "", false)
    }
  >
    // The page quotes what was typed when the fields go.
    if may_add {
      <div class="title-and-cost">
        <TitleField
          id="step-title"
          name="title"
          label="Next step"
          title={edit @title}
          cost={edit @cost}
        />
        <MoneyField label="Cost" name="cost" value={edit @cost}/>
      </div>
      <Field
        label="Why it's needed (optional)"
        name="reason"
        value={edit @reason}
        placeholder="The customer reads this"
        autocomplete="off"
      />
      <label><input type="checkbox" name="is_done" checked={edit @is_done}/> "Already done"</label>
      <div class="row">
        <button><Icon name={icons.plus}/>"Add step"</button>
        <span class="muted forecast" role="status">
          {forecast(plan, 1, @cost, is_done: @is_done) else ""}
        </span>
      </div>
    }
  </form>
}
