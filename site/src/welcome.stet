// What a visitor sees: how the shop works, beside the form for signing in.
import icons { Icon }
import ../../share/money { Amount }
import ../../share/plan { Plan, Stage, Step, plan_for }
import ./meter { Legend, Meter }
import ./sign_in { SignInForm }

pub view Welcome() {
  <main class="welcome">
    <div class="pitch">
      <p class="name"><Icon name={icons.arrow_up_to_line}/>"Fix It Up To"</p>
      <h1>"Name your limit."<br/>"We'll get on with the repair."</h1>
    </div>
    <div class="door"><SignInForm/></div>
    <div class="how">
      <div
        class="stack"
        role="img"
        aria-label="Steps fill a bar up to a ceiling, and the one that passes it waits."
      >
        <Meter plan={example()}/>
        <Legend plan={example()}/>
      </div>
      <ol>
        <li>
          <b>"Set a ceiling. "</b>"Check in your computer with the most that you'd spend on it."
        </li>
        <li>
          <b>"We keep working. "</b>"Each step that fits is cleared at once, with no phone tag."
        </li>
        <li>
          <b>"You decide the rest. "</b>
          "If a step doesn't fit, raise the ceiling or walk away. You always see what that would cost."
        </li>
      </ol>
    </div>
  </main>
}

fn example() -> Plan {
  plan_for(250, [step(45, :finished), step(95, :started), step(60, :cleared), step(110, :waiting)])
}

fn step(cost: Amount, stage: Stage) -> Step {
  Step { title: "An example", reason: "", quoted: cost, cost, stage }
}
