// The strip at the top of a job, which says what happens next and has the buttons for it.
import ../../src/job { Phase }

pub view Prompt(phase: Phase, headline: Str, detail: Str, children: view()) {
  <div class="prompt" class.waiting={phase is :waiting} class.ready={phase is :ready} tabindex="-1">
    <div class="words" role="status"><h2>{headline}</h2><p>{detail}</p></div>
    <div class="row">
      children()
      if phase is :ready | :stopped | :collected {
        <button on.click={Window.print()}>"Print the bill"</button>
      }
    </div>
  </div>
}
