// What's shown over the view while the puppy explores.
import icons { Icon }
import ../rules/age { Age }
import ../rules/cushion { cushion_height, cushion_width }
import ../rules/keepsake { Keepsake, Sort }
import ../rules/toy { Toy }
import ../rules/treasure { Treasure }
import ./finds
import ./nose
import ./pictures { TreasurePicture }
import ./plan_picture { PlanThumbnail }
import ./refusals
import ./session

pub view Sizes(age: Age) {
  <dl class="sizes">
    <div><dt>"Tall"</dt><dd>"{age.height} in"</dd></div>
    <div><dt>"Wide"</dt><dd>"{age.width} in"</dd></div>
    <div><dt>"Jump"</dt><dd>"{age.jump} in"</dd></div>
  </dl>
}

pub view CushionHelp() {
  "It lifts you {cushion_height} in, to reach toys. Press Fetch"
  <span class="keys">" (C)"</span>
  " from afar, or Pick up when you're on it, then put it down on open floor. Carried, it's {cushion_width} in wide."
}

pub view Hud() {
  <section class="tag panel" aria-label="Your puppy">
    <h2>"{session.age.weeks} weeks old"</h2>
    <Sizes age={session.age}/>
  </section>
  <div class="whereabouts" role="status">
    <p class="place">{session.place.name}</p>
    if refusals.of_cushion is some(refusal) {
      <p class="barrier panel">{refusal}</p>
    } else {
      for barrier in refusals.stopped_by key barrier {
        <p class="barrier panel">
          <span><strong>"{barrier.place}: "</strong>{barrier.reason}</span>
          <small>{barrier.outlook}</small>
        </p>
      }
    }
    if finds.card is some(treasure) { <FindCard treasure={treasure} key={treasure}/> }
  </div>
  <Hint/>
  <aside class="corner panel" aria-label="What you've found">
    <button class="plain" aria-label="Keepsake plan" on.click={session.show(:album)}>
      <PlanThumbnail/>
      <span>"Keepsake plan"</span>
    </button>
    <Tally/>
  </aside>
}

view Hint() {
  // On a phone, it has to clear the cushion's button.
  <div class="hint" class.raised={session.cushion != :not_yet}>
    if nose.scent is some(scent) {
      bearing = session.body.bearing_of(session.game, nose.way)
      <p class="panel">
        <span class="needle" style.rotate="{bearing}rad"><Icon name={icons.arrow_up}/></span>
        "You smell {scent.treasure.smell()}, {nose.way.size.with_noun("foot", "feet")} away."
      </p>
    } else if nose.hint is some(hint) {
      <p class="panel" role="status">
        match hint {
          :clue(toy) => "{session.home.clue(toy)}"
          :in_the_way => "The cushion is in your way."
          :elsewhere => "You could climb to a keepsake from the cushion."
          :nap if session.age == :fourteen => "There's nothing left in reach. What a good dog."
          :nap => "There's nothing more to find at this size. Time for a nap?"
        }
      </p>
    }
  </div>
}

view FindCard(treasure: Treasure) {
  <div class="find panel">
    <TreasurePicture treasure={treasure}/>
    <div><h3>{treasure.title()}</h3><p>{treasure.memory()}</p></div>
  </div>
}

view Tally() {
  <ul class="tally">
    for sort in Sort.all {
      all = Keepsake.all.filter(keepsake => keepsake.sort == sort)
      <li title={sort.label}>
        <TreasurePicture treasure={:keepsake(all[0])}/>
        <span class="sr-only">"{sort.label}: "</span>
        "{all.count(keepsake => session.found.has(:keepsake(keepsake)))}/{all.size}"
      </li>
    }
    <li title="Toys">
      <TreasurePicture treasure={:toy(:ball)}/>
      <span class="sr-only">"Toys: "</span>
      "{session.found_toys.size}/{Toy.all.size}"
    </li>
  </ul>
}
