// The words for where a job has got to.
import ../../src/access { Side }
import ../../src/job { Phase }

table label(phase: Phase, side: Side) -> Str {
  :checked_in  | _         => "Checked in"
  :in_progress | _         => "In progress"
  :waiting     | :customer => "Waiting for you"
  :waiting     | :shop     => "Waiting for customer"
  :ready       | _         => "Ready for pickup"
  :stopped     | _         => "Stopped"
  :collected   | _         => "Picked up"
}

pub view PhaseBadge(phase: Phase, side: Side) {
  <span
    class="badge phase"
    class.primary={phase is :in_progress}
    class.warning={phase is :waiting}
    class.success={phase is :ready}
    class.danger={phase is :stopped}
  >
    {label(phase, side)}
  </span>
}
