// A sail's name, on its color.
import ../rules/boat { Sail }
import ../state

pub view SailTag(sail: Sail) {
  <span class="sail-tag sail-{color(sail)}">{code(sail)}</span>
}

pub fn code(sail: Sail) -> Text { state.boat.sail(sail).code }
pub fn color(sail: Sail) -> Literal { state.boat.sail(sail).color }
