// The messages about a job and all that's been done to it, newest first.
import widgets/relative_time { RelativeTime }
import ../../share/money { dollars }
import ../../src/event { Event }
import ../../src/history { ShownEntry }

pub view MessageForm(id: Str, label: Str) {
  <form
    class="no-print"
    on.submit={
      await Server.history.send_message(id, form)
      form.reset()
    }
  >
    <div><textarea name="message" aria-label={label} placeholder={label} required></textarea></div>
    <button>"Send"</button>
  </form>
}

pub view Activity(entries: List<ShownEntry>) {
  <ol class="activity">
    for entry in entries {
      <li class.message={entry.event is :wrote(_)} class.mine={entry.is_mine}>
        <div class="heading">
          if not entry.is_mine {
            match entry.side {
              :customer => <span class="badge side">"Customer"</span>
              :shop => <span class="badge primary side">"Shop"</span>
            }
          }
          <p class="typed deed">
            <b>
              if entry.is_mine { "You" } else { {entry.author} }
            </b>
            " {deed(entry.event)}"
          </p>
        </div>
        if entry.event is :wrote(message) { <p class="typed bubble">{message}</p> }
        <RelativeTime at={entry.at} is_past={true} class="when"/>
      </li>
    }
  </ol>
}

// What follows the name of whoever did it.
fn deed(happened: Event) -> Text {
  match happened {
    :checked_in(ceiling) => "checked it in, with a ceiling of {dollars(ceiling)}"
    :moved_ceiling(was, now) if now > was =>
      "raised the ceiling from {dollars(was)} to {dollars(now)}"
    :moved_ceiling(was, now) => "lowered the ceiling from {dollars(was)} to {dollars(now)}"
    :added_step(title, cost) => "added “{title}” for {dollars(cost)}"
    :added_done_step(title, cost) => "added “{title}” for {dollars(cost)}, already done"
    :started_step(title) => "started “{title}”"
    :finished_step(title) => "finished “{title}”"
    :withdrew_step(title) => "withdrew “{title}”"
    :added_bundle(name, cost) => "added the bundle “{name}” for {dollars(cost)}"
    :withdrew_bundle(name, cost) => "withdrew the bundle “{name}” at {dollars(cost)}"
    :lowered_cost(title, was, now) => "lowered “{title}” from {dollars(was)} to {dollars(now)}"
    :turned_down(name, cost) => "turned down “{name}” at {dollars(cost)}"
    :stopped(bill) => "stopped the job, with {dollars(bill)} to pay"
    :marked_ready => "marked it as ready for pickup"
    :reopened => "reopened the job"
    :handed_back(bill) => "took {dollars(bill)} and handed it back"
    :wrote(_) => "wrote"
  }
}
