// The House at Puppy Height.
import ./page/hud { Hud }
import ./page/stage { Stage }
import ./page/steering

view Page() {
  <main class="light" on.keydown={steering.press_key(event)} on.keyup={steering.release_key(event)}>
    <h1 class="sr-only">"The House at Puppy Height"</h1>
    <Stage/>
    <Hud/>
  </main>
}
