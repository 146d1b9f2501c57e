// What the puppy can do besides walking. Each has a button and a key.
import icons { Icon }
import widgets/shortcuts
import ./session

pub type Command = sniff | sleep | plan

// One command picks up a scent, then follows it, and then stops.
live sniff_label = if session.scent is none {
  "Sniff"
} else if session.is_following {
  "Stop"
} else {
  "Follow"
}

pub live commands = [
  shortcuts.Command {
    id: Command.sniff,
    label: "Sniff out a keepsake, and then follow it",
    keys: "f",
  },
  shortcuts.Command { id: Command.sleep, label: "Sleep, and grow by a week", keys: "z" },
  shortcuts.Command { id: Command.plan, label: "Open the keepsake plan", keys: "m" },
]

pub fn run(command: Command) {
  match command {
    :sniff => if session.scent is none {
      session.sniff(session.within_reach)
    } else {
      session.toggle_following()
    }
    :plan => session.show(:album)
    :sleep => session.get_sleepy()
  }
}

pub view Buttons() {
  <div class="buttons right">
    <button disabled={session.within_reach.is_empty()} on.click={run(:sniff)}>
      <Icon name={if session.scent is none { icons.wind } else { icons.paw_print }}/>
      {@sniff_label}
      <Key name="F"/>
    </button>
    if session.age != :fourteen {
      <button class="primary" on.click={run(:sleep)}>
        <Icon name={icons.moon}/>"Sleep"<Key name="Z"/>
      </button>
    }
  </div>
}

view Key(name: Str) {
  <kbd aria-hidden="true">{name}</kbd>
}
