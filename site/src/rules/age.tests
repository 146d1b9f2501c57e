test "the puppy's inches are those in README.md's table" {
  expect Age.all.map(age => age.weeks) == [8, 9, 10, 11, 12, 13, 14]
  expect Age.all.map(age => age.height) == [7, 9, 11, 13, 15, 17, 19]
  expect Age.all.map(age => age.width) == [5, 6, 7, 8, 9, 10, 11]
  expect Age.all.map(age => age.jump) == [3, 5, 7, 10, 13, 16, 19]
}
