import ./rooms { draft }

test "furniture stands inside its room, and never inside other furniture" (seed: u32) {
  var dice = Dice(seed)
  plan = draft(edit dice)
  pieces = furnish(edit dice, plan) else panic("a room was too crowded")
  for piece in pieces {
    area = piece.frame.area()
    expect plan.room(piece.room).area.joined(area) == plan.room(piece.room).area
    if piece.kind == :rug { continue }
    expect pieces.count(other => other.kind != :rug and other.frame.area().overlaps(area)) == 1
    expect piece.top == 0 or piece.kind == :stairs or piece.under < piece.top
  }
}
