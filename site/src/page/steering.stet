// Turns held keys, or a drag across the view, into the puppy's controls.
import ../play/body { Controls }

// A drag of this many pixels is a push all the way.
pub const stick_reach = 56.0
const dead_zone = 0.15

type Direction = forward | back | left | right

// It goes by where a key is, so the letters work on any keyboard.
fn direction_of(code: Str) -> Direction? {
  match code {
    "ArrowUp" | "KeyW" => :forward
    "ArrowDown" | "KeyS" => :back
    "ArrowLeft" | "KeyA" => :left
    "ArrowRight" | "KeyD" => :right
    else => none
  }
}

pub fn is_for_walking(event: KeyEvent) -> Bool { direction_of(event.code) is not none }

// Where a pointer went down, and how far it's been pushed from there, from -1 to 1.
pub data Stick { pointer: Int, x: F64, y: F64, right: F64 = 0.0, down: F64 = 0.0 }

var held_keys = Set<Text>()
pub var stick: Stick? = none

pub live controls = if @stick is some(stick) {
  Controls { forward: -eased(stick.down), turn: eased(stick.right) }
} else {
  Controls { forward: held(:forward) - held(:back), turn: held(:right) - held(:left) }
}

fn eased(push: F64) -> F64 {
  push.sign() * max(push.abs() - dead_zone, 0.0) / (1.0 - dead_zone)
}

fn held(direction: Direction) -> F64 {
  if @held_keys.any(code => direction_of(code) == direction) { 1.0 } else { 0.0 }
}

pub fn press_key(event: KeyEvent) {
  // A Mac doesn't report a key that's let go while Command is down.
  if event.ctrl or event.meta or event.alt {
    let_go()
  } else if is_for_walking(event) {
    event.prevent_default()
    @held_keys.add(event.code)
  }
}

pub fn release_key(event: KeyEvent) { @held_keys.swap_remove(event.code) }

pub fn grab(event: PointerEvent) {
  if @stick is none and event.button == 0 {
    @stick = Stick { pointer: event.id, x: event.x, y: event.y }
  }
}

pub fn drag(event: PointerEvent) {
  if edit @stick is some(stick) and stick.pointer == event.id {
    stick.right = ((event.x - stick.x) / stick_reach).clamp(-1.0, 1.0)
    stick.down = ((event.y - stick.y) / stick_reach).clamp(-1.0, 1.0)
  }
}

pub fn release(event: PointerEvent) {
  if @stick?.pointer == event.id { @stick = none }
}

pub fn let_go() {
  @held_keys = Set<Text>()
  @stick = none
}

// A key that's let go in another window is never reported.
task let_go_on_leaving {
  loop {
    await Window.wait_for(["blur"])
    let_go()
  }
}
