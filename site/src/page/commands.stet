// What the puppy can do besides walking. Each has a button and a key.
import icons { Icon }
import unicode
import widgets/shortcuts
import ./nights
import ./nose
import ./session
import ./sound
import ./steering

pub type Command = sniff | cushion | bark | sleep | plan

pub const commands = [
  shortcuts.Command { id: Command.sniff, label: "Sniff, then follow", keys: "f" },
  shortcuts.Command { id: Command.cushion, label: "Move the cushion", keys: "c" },
  shortcuts.Command { id: Command.sleep, label: "Sleep and grow", keys: "n" },
  shortcuts.Command { id: Command.plan, label: "Keepsake plan", keys: "m" },
  shortcuts.Command { id: Command.bark, label: "Bark", keys: "b" },
]

// Z sleeps too. The page doesn't name it, since on a French keyboard it walks forward.
const unlisted = [shortcuts.Command { id: Command.sleep, label: "Sleep and grow", keys: "z" }]

pub fn command_for(event: KeyEvent) -> Command? {
  // On any keyboard, a key that walks does nothing else.
  claim if steering.is_for_walking(event) { result is none }

  if event.repeat or steering.is_for_walking(event) { return none }

  // No shortcut is a sequence, so the listener has nothing to remember.
  var listener = shortcuts.Listener()
  listener.press(KeyEvent { ..event, key: latin_key(event) }, commands[..] + unlisted)
}

// A letter of another script counts as the one in its place on an American keyboard.
fn latin_key(event: KeyEvent) -> Text {
  letter = event.code.strip_prefix("Key") else return event.key
  if event.key.chars.any(is_non_latin_letter) { letter.lower_ascii() } else { event.key }
}

// Thai and Hindi keyboards have vowels on these keys, which Unicode calls marks.
fn is_non_latin_letter(typed: Char) -> Bool {
  (unicode.is_letter(typed) or unicode.mark_category(typed) is not none)
    and unicode.script(typed) is not :latin | :common | :inherited
}

// One command picks up a scent, then follows it, and then stops.
live sniff_label = match (nose.scent, nose.is_following) {
  (none, _) => "Sniff"
  (_, false) => "Follow"
  (_, true) => "Stop"
}

pub fn run(command: Command) {
  match command {
    :sniff if nose.scent is none => nose.sniff()
    :sniff => nose.toggle_following()
    :cushion => session.move_or_fetch_cushion()
    :sleep => nights.get_sleepy()
    :plan => session.show(:album)
    :bark => bark()
  }
}

action bark() {
  skip if running

  sound.bark(session.age)
  await sleep(700ms)
}

// The word for the puppy's voice at its age.
live voice = ["Yip!", "Arf!", "Ruff!", "Woof!"][Int(session.age) / 2]

pub view Buttons() {
  if bark.running { <p class="woof" role="status">{@voice}</p> }
  <div class="buttons left">
    <button
      class="round"
      aria-label="How to play"
      data-tip="How to play"
      on.click={session.show(:welcome)}
    >
      <Icon name={icons.circle_question_mark}/>
    </button>
    <button
      class="round"
      aria-label="Mute"
      data-tip="Mute"
      aria-pressed={sound.is_muted}
      on.click={sound.toggle()}
    >
      <Icon name={if sound.is_muted { icons.volume_x } else { icons.volume_2 }}/>
    </button>
    <button class="round" aria-label="Bark" data-tip="Bark" on.click={run(:bark)}>
      <Icon name={icons.dog}/>
    </button>
  </div>
  <div class="buttons right">
    if session.cushion != :not_yet { <CushionButton/> }
    <button disabled={nose.smelled.is_empty()} on.click={run(:sniff)}>
      <Icon name={if nose.scent is none { icons.wind } else { icons.paw_print }}/>
      {@sniff_label}
      <Key name="F"/>
    </button>
    <button class="primary" on.click={run(:sleep)}>
      <Icon name={icons.moon}/>
      if session.age == :fourteen { "Finish" } else { "Sleep" }
      <Key name="N"/>
    </button>
  </div>
}

view CushionButton() {
  live is_carried = session.cushion == :carried
  live label = if @is_carried {
    "Put down"
  } else if session.game.is_on_cushion() {
    "Pick up"
  } else {
    "Fetch"
  }

  <button class="cushion" aria-label="{@label} the cushion" on.click={run(:cushion)}>
    <Icon name={if @is_carried { icons.arrow_down_to_line } else { icons.arrow_up_from_line }}/>
    {@label}
    <Key name="C"/>
  </button>
}

view Key(name: Str) {
  <kbd aria-hidden="true">{name}</kbd>
}
