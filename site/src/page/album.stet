// The puppy's album, whose first page is the keepsake plan.
import icons { Icon }
import widgets/dialog
import widgets/tabs
import ./place_table { PlaceTable }
import ./plan_page { PlanPage }
import ./session
import ./shelf { Shelf }

table Leaf  | label: Str {
  plan      | "Plan"
  keepsakes | "Keepsakes"
  places    | "Every place"
}

pub view Album() {
  var leaf = Leaf.plan

  <dialog.Dialog class="album" aria-label="Keepsake plan" on.close={session.show(:exploring)}>
    <header>
      <h2>"House No. {session.home.number}"</h2>
      <tabs.Tabs
        id="album"
        aria-label="Pages"
        items={Leaf.all}
        selected={@leaf}
        on.select={@leaf = value}
      >
        view label(item) { <span>{item.label}</span> }
      </tabs.Tabs>
      <button class="icon ghost" aria-label="Close" on.click={session.show(:exploring)}>
        <Icon name={icons.x}/>
      </button>
    </header>
    <tabs.Panel id="album">
      match @leaf {
        :plan => <PlanPage/>
        :keepsakes => <Shelf/>
        :places => <PlaceTable/>
      }
    </tabs.Panel>
  </dialog.Dialog>
}
