// Pins a link that has to stay, or unpins it.
import icons { Icon }
import ../project

// `is_listed` is for a button that's one of many. It says which link it's for, and has no room for
// an icon.
pub view PinButton(from: Text, to: Text, is_listed: Bool = false) {
  live is_pinned = project.pins_in_force.has((from, to))
  live verb = if @is_pinned { "Unpin" } else { "Pin" }

  <button
    class="small"
    aria-label={if is_listed { "{@verb} the link {from} → {to}" } else { none }}
    on.click={project.set_pinned((from, to), not @is_pinned)}
  >
    if not is_listed {
      <Icon name={if @is_pinned { icons.pin_off } else { icons.pin }}/>
    }
    {@verb}
  </button>
}
