// The album's page of keepsakes and toys, found and unfound.
import ../rules/keepsake { Keepsake, Sort }
import ../rules/toy { Toy }
import ../rules/treasure { Treasure }
import ./pictures { TreasurePicture }
import ./session

pub view Shelf() {
  <div class="shelf">
    for sort in Sort.all {
      <section>
        <h3>{sort.label}</h3>
        <ul class="keepsakes">
          for keepsake in Keepsake.all.filter(it => it.sort == sort) key keepsake {
            <Entry treasure={:keepsake(keepsake)}/>
          }
        </ul>
      </section>
    }
    <section class="toys">
      <h3>"Toys: {session.found_toys.size} of {Toy.all.size}"</h3>
      <ul class="keepsakes">
        for toy in Toy.all { <Entry treasure={:toy(toy)}/> }
      </ul>
    </section>
  </div>
}

view Entry(treasure: Treasure) {
  live prospect = session.game.prospect(treasure)

  <li class.unfound={@prospect is not :found(_)} class.urgent={@prospect == :last_chance}>
    <TreasurePicture treasure={treasure}/>
    <div>
      <strong>{treasure.title()}</strong>
      <small class="prospect">
        match @prospect {
          :found(age) => "Found at {age.weeks} weeks"
          :in_reach => "In reach now"
          :last_chance => "Last chance this week"
          :later(age) => "Wait until {age.weeks} weeks"
          :outgrown if treasure is :toy(_) => "Put away"
          :outgrown => "Outgrown"
        }
      </small>
      if @prospect is :found(_) { <small><em>{treasure.memory()}</em></small> }
      if treasure is :toy(toy) and @prospect == :last_chance {
        <small>{session.home.clue(toy)}</small>
      }
    </div>
  </li>
}
