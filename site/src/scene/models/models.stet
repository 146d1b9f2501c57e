// Models each piece of furniture from the same measurements that the rules use.
import ../../home/furniture { Piece }
import ../decor { Decor, oak, walnut, white }
import ../kit { Kit }
import ./daylight
import ./fittings
import ./hall
import ./kitchen
import ./living_room
import ./upstairs

pub fn model(piece: Piece, level: Int, decor: Decor) -> Kit {
  var kit = Kit(piece, level)
  match piece.kind {
    :basket => hall.basket(edit kit, decor.accent(0))
    :dresser => hall.dresser(edit kit, decor.accent(1))
    :stairs => hall.stairs(edit kit, decor.accent(2))
    :shoe_bench => hall.shoe_bench(edit kit, decor.accent(3))
    :clock => hall.clock(edit kit)
    :front_door => hall.front_door(edit kit, decor.accent(4))
    :sofa => living_room.seating(edit kit, decor.accent(0))
    :sofa_gap => living_room.sofa_gap(edit kit, decor.accent(3))
    :armchair => living_room.seating(edit kit, decor.accent(1))
    :coffee_table => living_room.coffee_table(edit kit)
    :footstool => living_room.footstool(edit kit, decor.accent(2))
    :fireplace => living_room.fireplace(edit kit)
    :hearth => living_room.hearth(edit kit)
    :bookcase => living_room.bookcase(edit kit, oak)
    :lamp => living_room.lamp(edit kit)
    :rug => living_room.rug(edit kit, decor.accent(4))
    :window => daylight.window(edit kit, decor.accent(Int(piece.room) + 2))
    :plant => daylight.plant(edit kit)
    :counter => kitchen.counter(edit kit, decor.accent(5))
    :fridge => kitchen.fridge(edit kit)
    :fridge_gap => fittings.gap(edit kit, white)
    :stove => kitchen.stove(edit kit, decor.accent(0))
    :kitchen_table => kitchen.kitchen_table(edit kit, decor.accent(1))
    :chair => kitchen.chair(edit kit, decor.accent(3))
    :high_chair => kitchen.high_chair(edit kit, decor.accent(4))
    :bowl => kitchen.bowl(edit kit)
    :seed_tray => kitchen.seed_tray(edit kit)
    :potting_bench => kitchen.potting_bench(edit kit, decor.accent(3))
    :boots => kitchen.boots(edit kit)
    :window_seat => upstairs.window_seat(edit kit, decor.accent(0))
    :bed => upstairs.bed(edit kit, decor.accent(5))
    :nightstand => upstairs.nightstand(edit kit, decor.accent(1))
    :wardrobe => upstairs.wardrobe(edit kit)
    :wardrobe_gap => fittings.gap(edit kit, walnut.darker(0.15))
    :drawers => upstairs.drawers(edit kit)
    :laundry => upstairs.laundry(edit kit)
    :crib => upstairs.crib(edit kit, decor.accent(2))
    :toy_box => upstairs.toy_box(edit kit, decor.accent(4))
    :blocks => upstairs.blocks(edit kit)
    :teddy => upstairs.teddy(edit kit)
  }

  kit
}
