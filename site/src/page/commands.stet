// What the puppy can do besides walking. Each has a button and a key.
import icons { Icon }
import widgets/shortcuts
import ./session

pub type Command = sleep

pub live commands = [shortcuts.Command { id: Command.sleep, label: "Sleep", keys: "z" }]

pub fn run(command: Command) {
  match command {
    :sleep => session.get_sleepy()
  }
}

pub view Buttons() {
  <div class="buttons right">
    if session.age != :fourteen {
      <button class="primary" on.click={run(:sleep)}>
        <Icon name={icons.moon}/>"Sleep"<kbd aria-hidden="true">"Z"</kbd>
      </button>
    }
  </div>
}
