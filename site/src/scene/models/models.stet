// Models each piece of furniture from the same measurements that the rules use.
import ../../home/furniture { Piece }
import ../decor { Decor, oak }
import ../kit { Kit }
import ./daylight
import ./hall
import ./living_room

pub fn model(piece: Piece, level: Int, decor: Decor) -> Kit {
  var kit = Kit(piece, level)
  match piece.kind {
    :basket => hall.basket(edit kit, decor.accent(0))
    :dresser => hall.dresser(edit kit, decor.accent(1))
    :stairs => hall.stairs(edit kit, decor.accent(2))
    :shoe_bench => hall.shoe_bench(edit kit, decor.accent(3))
    :clock => hall.clock(edit kit)
    :front_door => hall.front_door(edit kit, decor.accent(4))
    :sofa => living_room.seating(edit kit, decor.accent(0))
    :sofa_gap => living_room.sofa_gap(edit kit, decor.accent(3))
    :armchair => living_room.seating(edit kit, decor.accent(1))
    :coffee_table => living_room.coffee_table(edit kit)
    :footstool => living_room.footstool(edit kit, decor.accent(2))
    :fireplace => living_room.fireplace(edit kit)
    :hearth => living_room.hearth(edit kit)
    :bookcase => living_room.bookcase(edit kit, oak)
    :lamp => living_room.lamp(edit kit)
    :rug => living_room.rug(edit kit, decor.accent(4))
    :window => daylight.window(edit kit, decor.accent(Int(piece.room) + 2))
    :plant => daylight.plant(edit kit)
    else => {}
  }

  kit
}
