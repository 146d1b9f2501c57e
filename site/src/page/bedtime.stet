// Going to sleep: the warning before it, the night itself, and the morning after.
import widgets/dialog
import ../home/places { Place }
import ../rules/age { Age }
import ../rules/toy { toy_at }
import ../rules/treasure { Treasure }
import ./hud { CushionHelp, Sizes }
import ./nights
import ./nose
import ./pictures { GrowthChart, TreasurePicture, SleepingPuppy }
import ./session

pub view Bedtime(last_chances: List<Treasure>) {
  live outgrown = last_chances.count(treasure => treasure is :keepsake(_))
  live title = if last_chances.is_empty() {
    "Ready to grow?"
  } else if @outgrown == 0 {
    "Wait! You'll miss a toy"
  } else {
    "Wait! You'll outgrow {@outgrown.with_noun("keepsake", "keepsakes")}"
  }

  <dialog.Dialog
    class.warning={not last_chances.is_empty()}
    aria-label={@title}
    on.close={session.show(:exploring)}
  >
    <h2>{@title}</h2>
    if last_chances.is_empty() {
      <p>"You'll wake up a week older. You won't outgrow anything that's still to be found."</p>
    } else {
      them = if @outgrown == 1 { "this" } else { "these" }
      if @outgrown == 0 {
        <p>"You'll wake up a week older, and each toy is only out for one week:"</p>
      } else {
        <p>"You'll wake up a week older, and too big ever to reach {them} again:"</p>
      }
      <ul class="keepsakes at-risk">
        for treasure in last_chances key treasure {
          <li class.toy={treasure is :toy(_)}>
            <TreasurePicture treasure={treasure}/>
            <div>
              <strong>
                {treasure.title()}
                if treasure is :toy(_) { " will be put away" }
              </strong>
              <small>{session.home.whereabouts(treasure)}</small>
            </div>
          </li>
        }
      </ul>
    }
    <footer>
      if last_chances.is_empty() {
        <button on.click={session.show(:exploring)}>"Not yet"</button>
        <button class="primary" autofocus on.click={nights.go_to_sleep()}>"Sleep and grow"</button>
      } else {
        <button on.click={nights.go_to_sleep()}>"Sleep anyway"</button>
        <button class="primary" autofocus on.click={nose.keep_looking()}>"Keep looking"</button>
      }
    </footer>
  </dialog.Dialog>
}

pub view Night() {
  <div class="night" role="status"><SleepingPuppy/><p>"A week goes by…"</p></div>
}

pub view Morning(before: Age, was_carried: Bool) {
  <dialog.Dialog class="illustrated" aria-label="Good morning" on.close={session.show(:exploring)}>
    <GrowthChart age={session.age}/>
    <div class="stack">
      <h2>"Good morning! You're {session.age.weeks} weeks old."</h2>
      <Sizes age={session.age}/>
      if was_carried {
        <p class="carried">
          "You'd have been stuck where you dozed off, so somebody carried you to your basket."
        </p>
      }
      if session.age == :nine {
        <p class="news"><strong>"There's a cushion beside your basket. "</strong><CushionHelp/></p>
      }
      if toy_at(session.age) is some(toy) { <p class="news clue">{session.home.clue(toy)}</p> }
      <PlaceList
        title="Now open"
        class="opened"
        places={session.home.places_gained(before, session.age)}
      />
      <PlaceList
        title="Outgrown"
        class="closed"
        places={session.home.places_gained(session.age, before)}
      />
      <footer>
        <button class="primary" autofocus on.click={session.show(:exploring)}>"Get up"</button>
      </footer>
    </div>
  </dialog.Dialog>
}

view PlaceList(title: Str, places: List<Place>, ...section) {
  <section ...>
    <h3>{title}</h3>
    <ul class="chips">
      for place in places key place.name { <li>{place.name}</li> }
    </ul>
  </section>
}
