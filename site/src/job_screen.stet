// One job. Its customer and the shop see the same figures, and each gets their own buttons.
import locale
import ../../src/history
import ../../src/jobs
import ./activity { Activity, MessageForm }
import ./computers { kind_label }
import ./customer_prompt { CustomerPrompt }
import ./figures { Figures }
import ./layout { Shell }
import ./new_bundle_form { AddBundle }
import ./new_step_form { NewStepForm }
import ./phases { PhaseBadge }
import ./shop_prompt { ShopPrompt }
import ./step_list { StepList }

view JobScreen(id: Text) at "/jobs/{id}" in Shell {
  live job = await Server.jobs.one(id)
  live entries = await Server.history.list(id)
  live is_customer_disabled = await Server.jobs.is_customer_disabled(id)
  live computer = @job.computer

  <title>"#{@job.ticket} {@computer.model}"</title>
  <main class="flow">
    <header>
      <hgroup>
        <h1>{@computer.model}</h1>
        <p>
          "#{@job.ticket} · {kind_label(@computer.kind)} · "
          "Checked in by {@job.customer_name} on {locale.moment_date(@job.checked_in_at)}"
        </p>
      </hgroup>
      <PhaseBadge phase={@job.phase} side={@job.my_side}/>
    </header>
    if @is_customer_disabled {
      <div class="alert danger typed no-print">
        "{@job.customer_name} is disabled, and gets no email."
      </div>
    }
    if @job.my_side is :customer {
      <CustomerPrompt job={@job}/>
    } else {
      <ShopPrompt job={@job} is_customer_disabled={@is_customer_disabled}/>
    }
    <Figures job={@job}/>
    <div class="job-columns">
      <section>
        <h2>"What's wrong"</h2>
        <p class="typed problem">{@computer.problem}</p>
        <h2>"Steps"</h2>
        <StepList job={@job} may_start={not @is_customer_disabled}/>
        may_add = @job.my_side is :shop and @job.status is :open and not @is_customer_disabled
        <NewStepForm id={id} plan={@job.plan} may_add={may_add}/>
        if may_add { <AddBundle id={id} plan={@job.plan}/> }
      </section>
      <section class="no-print">
        <h2>"Messages and history"</h2>
        if @job.status is not :collected {
          reader = if @job.my_side is :customer { "the shop" } else { @job.customer_name }
          <MessageForm id={id} label="Write to {reader}"/>
        }
        <Activity entries={@entries}/>
      </section>
    </div>
  </main>
}
