// The paint, wood and cloth of a house.
import random
import ../home/rooms { RoomKind }
import ./color { Color, rgb }

pub const white = rgb(0xfbf4e6)
pub const brass = rgb(0xe2b04a)
pub const iron = rgb(0x4a4352)
pub const oak = rgb(0xcf9a5c)
pub const walnut = rgb(0x94593a)
pub const terracotta = rgb(0xd0714b)

pub const brights: List<Color> = [
  rgb(0xd9604c), rgb(0xeeb546), rgb(0x4f9a8c), rgb(0x5583b8), rgb(0xdd8aa0), rgb(0x86a858),
]

const wallpapers: List<Color> = [
  rgb(0xa9c7ae), rgb(0xf3cf8e), rgb(0xa9c6d8), rgb(0xf0bba4), rgb(0xc7d6a0), rgb(0xd0bcd9),
  rgb(0x9fcbc4),
]

pub data Decor { walls: List<Color>, accents: List<Color> }

pub fn Decor.new(house_number: Int) -> Decor {
  var rng = random.stream(house_number, 1)
  Decor {
    walls: rng.sample(wallpapers, wallpapers.size),
    accents: rng.sample(brights, brights.size),
  }
}

pub fn Decor.wall(self, room: RoomKind) -> Color { @walls[Int(room)] }

// Numbers that are next to each other give different colors.
pub fn Decor.accent(self, number: Int) -> Color { @accents[number % @accents.size] }

// A number from 0 to 1 that looks random, and is always the same for the same two numbers.
pub fn grain(a: Int, b: Int) -> F64 {
  ((F64(a) * 12.9898 + F64(b) * 78.233).sin() * 43758.5453).floor_mod(1.0)
}
