// What the puppy can do besides walking. Each has a button and a key.
import icons { Icon }
import widgets/shortcuts
import ./session

pub type Command = sniff | sleep | plan | help

pub const commands = [
  shortcuts.Command { id: Command.sniff, label: "Sniff, then follow", keys: "f" },
  shortcuts.Command { id: Command.sleep, label: "Sleep and grow", keys: "z" },
  shortcuts.Command { id: Command.plan, label: "Keepsake plan", keys: "m" },
  shortcuts.Command { id: Command.help, label: "How to play", keys: "h" },
]

// One command picks up a scent, then follows it, and then stops.
live sniff_label = match (session.scent, session.is_following) {
  (none, _) => "Sniff"
  (_, false) => "Follow"
  (_, true) => "Stop"
}

pub fn run(command: Command) {
  match command {
    :sniff if session.scent is none => session.sniff(session.within_reach)
    :sniff => session.toggle_following()
    :sleep => session.get_sleepy()
    :plan => session.show(:album)
    :help => session.show(:welcome)
  }
}

pub view Buttons() {
  <div class="buttons left">
    <button class="round" aria-label="How to play" title="How to play" on.click={run(:help)}>
      <Icon name={icons.circle_question_mark}/>
    </button>
  </div>
  <div class="buttons right">
    <button disabled={session.within_reach.is_empty()} on.click={run(:sniff)}>
      <Icon name={if session.scent is none { icons.wind } else { icons.paw_print }}/>
      {@sniff_label}
      <Key name="F"/>
    </button>
    <button class="primary" on.click={run(:sleep)}>
      <Icon name={icons.moon}/>
      if session.age == :fourteen { "Finish" } else { "Sleep" }
      <Key name="Z"/>
    </button>
  </div>
}

view Key(name: Str) {
  <kbd aria-hidden="true">{name}</kbd>
}
