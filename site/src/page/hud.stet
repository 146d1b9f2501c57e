// What's shown over the view while the puppy explores.
import ../rules/age { Age }
import ./session

pub view Sizes(age: Age) {
  <dl class="sizes">
    <div><dt>"Tall"</dt><dd>"{age.height} in"</dd></div>
    <div><dt>"Wide"</dt><dd>"{age.width} in"</dd></div>
    <div><dt>"Jump"</dt><dd>"{age.jump} in"</dd></div>
  </dl>
}

pub view Hud() {
  <section class="tag panel" aria-label="Your puppy">
    <h2>"{session.age.weeks} weeks old"</h2>
    <Sizes age={session.age}/>
  </section>
  <div class="whereabouts" role="status">
    <p class="place">{session.place.name}</p>
    for barrier in session.stopped_by {
      <p class="barrier panel">
        <span><strong>"{barrier.place}: "</strong>{barrier.reason}</span>
        <small>{barrier.outlook}</small>
      </p>
    }
  </div>
}
