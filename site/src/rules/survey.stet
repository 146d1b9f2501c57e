// Finds everywhere that the puppy can walk to from one spot, and how far away it is.
import ./age { Age }
import ./distances { are_distances, is_surrounded, leads_back }
import ./layout { Layout, Spot, neighbors, spot_count }
import ./walks { can_go_on, can_stay, can_walk, cannot_leave, is_closed, is_walk }

pub type Distances = List<Int?> where it.size == spot_count

// The fewest steps from the start to each spot.
pub data Survey { start: Spot, distances: Distances }

pub fn Survey.reaches(self, spot: Spot) -> Bool { @distances[spot] is not none }

pub fn survey(layout: Layout, age: Age, start: Spot) -> Survey {
  claim every spot: Spot { result.reaches(spot) == can_walk(layout, age, start, spot) }
  claim result.start == start and are_distances(layout, age, start, result.distances)

  var distances: List<Int?> = List.filled(spot_count, none)
  var queue: List<Spot> = [start]
  var done = 0
  distances[start] = 0
  proof can_stay(layout, age, start)

  while done < queue.size {
    invariant every spot: Spot { (distances[spot] is not none) == queue.has(spot) }
    invariant every i in 0..done { is_surrounded(layout, age, distances, queue[i]) }
    invariant distances[start] == 0
    invariant every spot in queue { leads_back(layout, age, start, distances, spot) }

    // The queue is in order of distance, and what's still waiting is within a foot of its end.
    invariant every j in 0..queue.size {
      every i in 0..j { feet_to(distances, queue[i]) <= feet_to(distances, queue[j]) }
    }

    invariant if done < queue.size {
      every spot in queue {
        feet_to(distances, spot) <= feet_to(distances, queue[done]) + 1
      }
    }

    spread(layout, age, start, queue[done], edit distances, edit queue)
    done += 1
  }

  // No step leads out of what was reached, so no walk does, and nothing has been missed.
  prove is_closed(layout, age, distances)
  prove every spot: Spot {
    if can_walk(layout, age, start, spot) { distances[spot] is not none }
  } by {
    cannot_leave(layout, age, distances, start, spot)
  }

  Survey { start, distances }
}

spec fn feet_to(distances: [Int?], spot: Spot) -> Int {
  if spot < distances.size { distances[spot] else 0 } else { 0 }
}

// Queues the new spots that are one step from `from`.
fn spread(
  layout: Layout,
  age: Age,
  start: Spot,
  from: Spot,
  edit distances: List<Int?>,
  edit queue: List<Spot>,
) {
  proved require distances.size == spot_count and queue.has(from)
  proved require every spot in queue { can_walk(layout, age, start, spot) }
  proved require every spot: Spot { (distances[spot] is not none) == queue.has(spot) }
  claim queue.size >= old queue.size and queue[..old queue.size] == old queue
  claim distances.size == spot_count
  claim every to: Spot {
    if layout.can_step(age, from, to) { distances[to] is not none }
  }

  claim every spot in old queue { distances[spot] == (old distances)[spot] }
  claim every i in old queue.size..queue.size {
    distances[queue[i]] == feet_to(old distances, from) + 1 and layout.can_step(age, queue[i], from)
  }

  claim every spot in queue { can_walk(layout, age, start, spot) }
  claim every spot: Spot { (distances[spot] is not none) == queue.has(spot) }

  distance = distances[from] else panic("a queued spot has a distance")
  for to in neighbors(from) {
    invariant every spot in queue { can_walk(layout, age, start, spot) }

    if distances[to] is none and layout.can_step(age, from, to) {
      proof can_go_on(layout, age, start, from, to)
      distances[to] = distance + 1
      queue.push(to)
    }
  }
}

// The spots of a shortest walk to the survey's start, not counting `from`. It's empty if there's
// no such walk.
pub fn Survey.way_from(self, layout: Layout, age: Age, from: Spot) -> List<Spot> {
  proved require are_distances(layout, age, @start, @distances)
  claim never panics
  claim terminates
  claim result.size == (@distances[from] else 0)
  claim if @reaches(from) { is_walk(layout, age, [from] + result, from, @start) }

  var way = List<Spot>(), here = from
  while @distances[here] is some(distance) and distance > 0 {
    invariant is_walk(layout, age, [from] + way, from, here)
    invariant way.size + feet_to(@distances, here) == feet_to(@distances, from)
    decreases feet_to(@distances, here)

    here = neighbors(here)
        .first_where(to => @distances[to] == distance - 1 and layout.can_step(age, here, to))
      else panic("every spot was reached from a nearer one")
    way.push(here)
  }

  way
}
