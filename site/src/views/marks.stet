// The colors and icons that stand for facts and moments all over the page.
import icons { Icon }
import ../project
import ../rules/tags { Act, FactId }

const color_count = 8

// The number of a fact's class, from "fact-0" on. The colors repeat in a film with many facts.
pub fn color_of(fact: FactId) -> Int { (project.current.facts.position(fact) else 0) % color_count }

pub view ActIcon(act: Act) {
  match act {
    :shown => <Icon name={icons.eye}/>
    :told(_) => <Icon name={icons.message_circle}/>
    :relied_on(_) => <Icon name={icons.anchor}/>
  }
}
