// Where a technician adds a bundle, and is told its total and whether it will be cleared.
import icons { Icon }
import ../../share/money { Amount, Usd, dollars }
import ../../share/plan { Plan, max_bundle_size, min_bundle_size }
import ../../src/shop
import ./forecast { forecast }
import ./layout { Field, MoneyField }
import ./title_field { TitleField }

pub view AddBundle(id: Str, plan: Plan) {
  var is_open = false

  <div class="add-bundle no-print" tabindex="-1">
    if @is_open {
      <NewBundleForm id={id} plan={plan} on.close={@is_open = false}/>
    } else {
      <button on.click={@is_open = true}><Icon name={icons.layers}/>"Add a bundle"</button>
      <small class="muted">"For steps that are no use without each other"</small>
    }
  </div>
}

data Row { key id: Int, title: Text = "", cost: Amount? = none }

view NewBundleForm(id: Str, plan: Plan, on.close) {
  var rows = List.filled_by(min_bundle_size, i => Row { id: i })
  var next_row_id: Int = min_bundle_size

  fn add_row() {
    @rows.push(Row { id: @next_row_id })
    Window.focus("bundled-title-{@next_row_id}")
    @next_row_id += 1
  }

  <form
    class="card"
    aria-label="New bundle"
    on.submit={
      // allow(unchecked-edit): the form adds steps, and an earlier one is only a suggestion.
      await Server.shop.add_bundle(id, form)
      form.reset()
      on.close()
    }
  >
    <Field label="Bundle name" name="name" autocomplete="off" required autofocus/>
    for i, row in @rows {
      <div class="bundled-step" role="group" aria-label="Step {i + 1} of the bundle">
        <TitleField
          id="bundled-title-{row.id}"
          name="added[{row.id}].title"
          label="Step {i + 1}"
          title={edit @rows[i].title}
          cost={edit @rows[i].cost}
        />
        <MoneyField label="Cost {i + 1}" name="added[{row.id}].cost" value={edit @rows[i].cost}/>
        <div class="reason">
          <input
            name="added[{row.id}].reason"
            aria-label="Why step {i + 1} is needed (optional)"
            placeholder="Why it's needed (optional)"
            autocomplete="off"
          />
        </div>
        if @rows.size > min_bundle_size {
          <button
            type="button"
            class="ghost"
            aria-label="Remove step {i + 1}"
            on.click={@rows.retain(other => other.id != row.id)}
          >
            "Remove"
          </button>
        }
      </div>
    }
    <div class="row">
      <button type="button" disabled={@rows.size >= max_bundle_size} on.click={add_row()}>
        <Icon name={icons.plus}/>"Another step"
      </button>
      <span class="muted bundle-forecast" role="status">{summary(plan, @rows)}</span>
    </div>
    <footer>
      <button class="primary">"Add bundle"</button>
      <button type="button" on.click={on.close()}>"Cancel"</button>
    </footer>
  </form>
}

// Nothing is promised until every step has a cost.
fn summary(plan: Plan, rows: [Row]) -> Text {
  costs = rows.filter_map(row => row.cost)
  total = costs.sum(cost => Usd(cost))
  is_priced = costs.size == rows.size
  amount: Text = "{dollars(total)} {if is_priced { "in all" } else { "so far" }}."
  note = forecast(plan, rows.size, if is_priced { total } else { none }) else return amount
  "{amount} {note}"
}
