// How each kind of computer is named and drawn.
import icons { Icon }
import ../../src/job { Kind }

pub table kind_label(kind: Kind) -> Str {
  :laptop  => "Laptop"
  :desktop => "Desktop"
  :tablet  => "Tablet"
  :other   => "Other"
}

pub view KindIcon(kind: Kind) {
  match kind {
    :laptop => <Icon name={icons.laptop}/>
    :desktop => <Icon name={icons.pc_case}/>
    :tablet => <Icon name={icons.tablet}/>
    :other => <Icon name={icons.cpu}/>
  }
}
