// Anything that can be sniffed out, found, or lost by sleeping.
import ./keepsake { Keepsake }
import ./toy { Toy }

pub type Treasure = keepsake(Keepsake) | toy(Toy)

pub fn Treasure.title(self) -> Str {
  match self {
    :keepsake(keepsake) => keepsake.title
    :toy(toy) => toy.title
  }
}

pub fn Treasure.color(self) -> Str {
  match self {
    :keepsake(keepsake) => keepsake.color
    :toy(toy) => toy.color
  }
}

pub fn Treasure.memory(self) -> Str {
  match self {
    :keepsake(keepsake) => keepsake.memory
    :toy(toy) => toy.memory
  }
}

pub fn Treasure.smell(self) -> Str {
  match self {
    :keepsake(keepsake) => keepsake.sort.smell
    :toy(_) => "a toy"
  }
}

// The keepsakes come first.
pub fn treasures(keepsakes: [Keepsake], toys: [Toy]) -> List<Treasure> {
  claim every keepsake: Keepsake { result.has(:keepsake(keepsake)) == keepsakes.has(keepsake) }
  claim every toy: Toy { result.has(:toy(toy)) == toys.has(toy) }

  keepsakes.map(keepsake => Treasure.keepsake(keepsake)) + toys.map(toy => Treasure.toy(toy))
}

// The keepsakes and the toys, which are counted and shown apart. Each keeps its order.
pub fn by_kind(mixed: [Treasure]) -> (List<Treasure>, List<Treasure>) {
  (mixed.filter(it => it is :keepsake(_)), mixed.filter(it => it is :toy(_)))
}
