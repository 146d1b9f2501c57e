// Decides where the toys are left.
import ../rules/climbs { Climbs }
import ../rules/keepsake { Keepsake }
import ../rules/layout { Spot, column_of, row_of, spot_at }
import ../rules/playground { ToySpots }
import ../rules/toy { Toy }
import ./dice { Dice }
import ./furniture { Piece }

// Each goes on a piece of its own. It's none if some week has no piece left.
pub fn leave_toys(edit dice: Dice, pieces: [Piece], climbs: Climbs) -> ToySpots? {
  var free = pieces.filter(piece => piece.top > 0 and piece.kind != :stairs)
  var spots = List<Spot>()
  for toy in Toy.all {
    chosen = try dice.choice(free.filter(piece => not spots_for(toy, piece, climbs).is_empty()))
    spots.push(try dice.choice(spots_for(toy, chosen, climbs)))
    free.retain(piece => piece != chosen)
  }

  spots
}

// The top of a piece, wherever the toy would need the cushion and have no keepsake on its tile.
fn spots_for(toy: Toy, piece: Piece, climbs: Climbs) -> List<Spot> {
  taken = Keepsake.all
    .map(keepsake => climbs.house.spot_of(keepsake))
    .map(spot => (column_of(spot), row_of(spot)))
  piece.frame.area()
    .tiles()
    .filter(tile => not taken.has(tile))
    .filter_map(((column, row)) => spot_at(column, row, :high))
    .filter(spot => climbs.needs_cushion(toy.age, spot))
}
