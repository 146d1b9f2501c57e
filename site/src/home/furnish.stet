// Decides where the furniture stands.
//
// Pieces that belong together, such as a table and its chairs, are placed as one group. Groups keep
// a tile apart and leave the doorways clear, so no part of the floor gets walled off.
import ./dice { Dice }
import ./furniture { Kind, Piece, measure, staircase }
import ./geometry { Area, Frame, Side }
import ./rooms { FloorPlan, Room, RoomKind }

const most_tries = 500

type Position = by_wall | by_outside_wall | in_the_open
data Member { kind: Kind, u: Int = 0, v: Int = 0, is_turned: Bool = false }
data Group { position: Position, members: List<Member> }

fn alone(kind: Kind, position: Position = :by_wall) -> Group {
  Group { position, members: [Member { kind }] }
}

fn in_a_row(kinds: [Kind]) -> Group {
  members =
    List.filled_by(kinds.size, i => Member { kind: kinds[i], u: kinds[..i].sum(kind => kind.wide) })
  Group { position: :by_wall, members }
}

const window = alone(:window, position: :by_outside_wall)

const sofa_group = Group {
  position: :by_wall,
  members: [
    Member { kind: :sofa_gap },
    Member { kind: :sofa, v: 1 },
    Member { kind: :rug, v: 4 },
    Member { kind: :coffee_table, u: 2, v: 5 },
  ],
}

const armchair_group = Group {
  position: :by_wall,
  members: [
    Member { kind: :armchair },
    Member { kind: :footstool, u: 1, v: 3 },
    Member { kind: :lamp, u: 3 },
  ],
}

const fire_group = Group {
  position: :by_wall,
  members: [Member { kind: :fireplace }, Member { kind: :hearth, v: 1 }],
}

const table_group = Group {
  position: :in_the_open,
  members: [
    Member { kind: :chair, u: 1 },
    Member { kind: :kitchen_table, v: 2 },
    Member { kind: :high_chair, u: 1, v: 5, is_turned: true },
  ],
}

// The largest groups come first, while there's still room for them.
fn groups_in(room: RoomKind) -> List<Group> {
  match room {
    :hall => []
    :living_room => [
      sofa_group,
      window,
      armchair_group,
      fire_group,
      alone(:bookcase),
      alone(:plant),
    ]
    :kitchen => [
      table_group,
      in_a_row([:fridge, :fridge_gap, :stove]),
      alone(:counter, position: :by_outside_wall),
      alone(:bowl),
    ]
    :porch => [
      alone(:potting_bench), alone(:seed_tray), alone(:boots), alone(:plant), alone(:plant),
    ]
    :landing => [alone(:window_seat, position: :by_outside_wall), alone(:plant), alone(:lamp)]
    :bedroom => [
      in_a_row([:bed, :nightstand]),
      in_a_row([:wardrobe, :wardrobe_gap, :drawers]),
      window,
      alone(:laundry),
    ]
    :nursery => [
      window,
      in_a_row([:crib, :teddy]),
      alone(:toy_box),
      alone(:bookcase),
      alone(:blocks, position: :in_the_open),
    ]
  }
}

// It's none if some room stayed too crowded, however it was arranged.
pub fn furnish(edit dice: Dice, plan: FloorPlan) -> List<Piece>? {
  var pieces = furnish_hall(edit dice, plan)
  for room in plan.rooms { pieces.append(try furnish_room(edit dice, plan, room)) }
  pieces
}

// The hall is always much the same, so that the first thing that a puppy sees is a dresser that it
// can crawl under and stairs that it can't climb.
fn furnish_hall(edit dice: Dice, plan: FloorPlan) -> List<Piece> {
  area = plan.room(:hall).area
  from_north = area.from_wall(:north)
  hall = if plan.stair_side == :west { from_north } else { from_north.mirrored() }
  from_south = hall.turned_around()
  far_wall = Frame {
    ..hall.part(hall.wide, 0, hall.deep, hall.wide),
    along: :south,
    facing: plan.stair_side,
  }

  var pieces: List<Piece> = [staircase(frame_for(:stairs, hall, 0, 0), plan.stair_rise)]
  for (kind, frame, u) in [
    (Kind.basket, from_south, 4),
    (Kind.front_door, from_south, 0),
    (Kind.shoe_bench, hall, 3),
    (Kind.clock, hall, 6),
    (Kind.dresser, far_wall, 4),
  ] {
    pieces.push(measure(edit dice, kind, :hall, frame_for(kind, frame, u, 0)))
  }

  pieces
}

fn frame_for(kind: Kind, within: Frame, u: Int, v: Int) -> Frame {
  within.part(u, v, kind.wide, kind.deep)
}

fn furnish_room(edit dice: Dice, plan: FloorPlan, room: Room) -> List<Piece>? {
  for _ in 0..most_tries {
    if arrange(edit dice, plan, room) is some(pieces) { return pieces }
  }

  none
}

fn arrange(edit dice: Dice, plan: FloorPlan, room: Room) -> List<Piece>? {
  var taken = plan.doorways.map(door => door.area.grown(1))
  var pieces = List<Piece>()
  for group in groups_in(room.kind) {
    free =
      frames_for(group, room).filter(frame => not taken.any(area => area.overlaps(frame.area())))
    chosen = try dice.choice(free)
    frame = if dice.toss() { chosen } else { chosen.mirrored() }
    taken.push(frame.area().grown(1))
    for member in group.members {
      part = frame_for(member.kind, frame, member.u, member.v)
      turned = if member.is_turned { part.turned_around() } else { part }
      pieces.push(measure(edit dice, member.kind, room.kind, turned))
    }
  }

  pieces
}

// Everywhere that the group could stand if the room were empty.
fn frames_for(group: Group, room: Room) -> List<Frame> {
  wide =
    group.members.map(member => member.u + member.kind.wide).max() else panic("no group is empty")
  deep =
    group.members.map(member => member.v + member.kind.deep).max() else panic("no group is empty")
  is_by_wall = group.position != :in_the_open
  var frames = List<Frame>()
  for wall in Side.all {
    if group.position == :by_outside_wall and not room.outside.has(wall) { continue }
    floor = room.area.grown(if is_by_wall { 0 } else { -2 }).from_wall(wall)
    if deep > floor.deep or (is_by_wall and (deep + 2 > floor.deep or wide == floor.wide)) {
      continue
    }

    for v in 0..=(if is_by_wall { 0 } else { floor.deep - deep }) {
      for u in 0..=(floor.wide - wide) { frames.push(floor.part(u, v, wide, deep)) }
    }
  }

  frames
}
