// The album's page of keepsakes, found and unfound.
import ../rules/keepsake { Keepsake, Sort }
import ./pictures { TreasurePicture }
import ./session

pub view Shelf() {
  <div class="shelf">
    for sort in Sort.all {
      <section>
        <h3>{sort.label}</h3>
        <ul class="keepsakes">
          for keepsake in Keepsake.all.filter(it => it.sort == sort) key keepsake {
            <Entry keepsake={keepsake}/>
          }
        </ul>
      </section>
    }
  </div>
}

view Entry(keepsake: Keepsake) {
  live prospect = session.game.prospect(keepsake)

  <li class.unfound={@prospect is not :found(_)} class.urgent={@prospect == :last_chance}>
    <TreasurePicture treasure={:keepsake(keepsake)}/>
    <div>
      <strong>{keepsake.title}</strong>
      <small class="prospect">
        match @prospect {
          :found(age) => "Found at {age.weeks} weeks"
          :in_reach => "In reach now"
          :last_chance => "Last chance this week"
          :later(age) => "Wait until {age.weeks} weeks"
          :outgrown => "Outgrown"
        }
      </small>
      if @prospect is :found(_) { <small><em>{keepsake.memory}</em></small> }
    </div>
  </li>
}
