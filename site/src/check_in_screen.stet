// Where a customer describes a broken computer, and names the most that may be spent on it.
import router
import ../../src/customer
import ../../src/job { Kind }
import ./computers { KindIcon, kind_label }
import ./layout { Field, MoneyField, Shell }

view CheckInScreen() at "/check-in" in Shell {
  <title>"Check in a computer"</title>
  <main class="flow narrow">
    <hgroup>
      <h1>"Check in a computer"</h1>
      <p>"Tell us what's wrong, and how far we may go without asking you."</p>
    </hgroup>
    <form
      class="card"
      on.submit={
        // allow(unchecked-edit): the form adds a job, and only suggests that it's for a laptop.
        id = await Server.customer.check_in(form)
        form.reset()
        router.push("/jobs/{id}")
      }
    >
      <fieldset class="kinds">
        <legend>"What is it?"</legend>
        for kind in Kind.all {
          <label>
            <input type="radio" name="kind" value={kind.name} checked={kind is :laptop}/>
            <KindIcon kind={kind}/>
            {kind_label(kind)}
          </label>
        }
      </fieldset>
      <Field label="Make and model" name="model" placeholder="Lenovo ThinkPad T14" required/>
      <div>
        <label>
          "What's wrong?"
          <textarea
            name="problem"
            placeholder="What happens, and when did it begin?"
            required
          ></textarea>
        </label>
      </div>
      <div class="ceiling">
        <MoneyField label="Fix it up to" name="ceiling"/>
        <p class="muted">
          "This is your ceiling. We get on with whatever fits under it, and ask you about anything that doesn't. You pay only for work that we start, and you can change the ceiling or stop the job as we go."
        </p>
      </div>
      <button class="primary">"Check it in"</button>
    </form>
  </main>
}
