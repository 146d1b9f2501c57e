// Models each piece of furniture from the same measurements that the rules use.
import ../../home/furniture { Piece }
import ../decor { Decor }
import ../kit { Kit }
import ./hall

pub fn model(piece: Piece, level: Int, decor: Decor) -> Kit {
  var kit = Kit(piece, level)
  match piece.kind {
    :basket => hall.basket(edit kit, decor.accent(0))
    :dresser => hall.dresser(edit kit, decor.accent(1))
    :stairs => hall.stairs(edit kit, decor.accent(2))
    :shoe_bench => hall.shoe_bench(edit kit, decor.accent(3))
    :clock => hall.clock(edit kit)
    :front_door => hall.front_door(edit kit, decor.accent(4))
    else => {}
  }

  kit
}
