// The puppy's size at each week of its life in the house, in whole inches.

pub table Age | weeks: Int | height: Int | width: Int | jump: Int {
  eight       | 8          | 7           | 5          | 3
  nine        | 9          | 9           | 6          | 5
  ten         | 10         | 11          | 7          | 7
  eleven      | 11         | 13          | 8          | 10
  twelve      | 12         | 15          | 9          | 13
  thirteen    | 13         | 17          | 10         | 16
  fourteen    | 14         | 19          | 11         | 19
}

// Every week makes the puppy taller, wider and springier.
claim every younger: Age {
  every older: Age {
    if younger.weeks < older.weeks {
      younger.height < older.height and younger.width < older.width and younger.jump < older.jump
    }
  }
}

// A puppy can't jump onto anything that it could walk under. So walking into a piece of furniture
// never has two meanings, and the page needs no key for jumping.
claim every age: Age { age.jump <= age.height }

pub fn Age.next(self) -> Age? {
  claim (result is none) == (self == :fourteen)
  claim if result is some(next) { next.weeks == @weeks + 1 }

  Age.all.get(Int(self) + 1)
}
