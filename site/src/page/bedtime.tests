// The warning at bedtime, the night, and the morning.
import test_tabs { css, role, wait }
import ../home/home { build }
import ../rules/age { Age }
import ../rules/cushion { Cushion }
import ../rules/keepsake { Keepsake }
import ../rules/samples { at }
import ../rules/toy { Toy }
import ../rules/treasure { treasures }
import ../visits {
  age_shown, card_shown, east, hold, north, nowhere, place, sleep_till_morning, visit, warned_of,
}

with test_tabs

test "the puppy is warned of the sock that it would outgrow" {
  tab = visit(:eight, at(22, 18), east)
  tab.click("Sleep")
  expect tab.texts(css("dialog h2")) == ["Wait! You'll outgrow 1 keepsake"]
  expect warned_of(tab) == ["The red sock"]
  expect tab.texts(css(".at-risk small")) == ["Under the dresser (hall)"]
}

test "the warning speaks of the keepsake, and not of where the puppy is" {
  tab = visit(:eight, at(20, 18), east)
  tab.click("Sleep")
  expect tab.texts(css("dialog p"))
    == ["You'll wake up a week older, and too big ever to reach this again:"]
}

test "the warning lists only what's unfound, and is for the last time" {
  tab = visit(:ten, at(21, 22), north, found: [:garden_sock], toys: [:rope])
  tab.press("z")
  expect warned_of(tab) == ["The striped sock", "The seedlings' warm mat"]
  tab.click("Sleep anyway")
  wait(3s)
  tab.click("Get up")
  tab.press("z")
  expect warned_of(tab)
    == ["The woolly sock", "The secret radiator", "The rubber duck will be put away"]
}

test "bedtime warns of the ball alongside the keepsakes, wherever the cushion is" {
  cushion = each(Cushion.carried, :lying(at(12, 16)), :lying(at(5, 23)), :lying(at(20, 25)))
  tab = visit(:nine, at(21, 22), north, cushion: cushion)
  tab.click("Sleep")
  expect warned_of(tab) == ["Some popcorn", "A crumb of cheese", "The ball will be put away"]
  expect tab.texts(css(".at-risk small"))[2] == "On the footstool (living room)"
}

test "a puppy that sleeps under the dresser wakes up in its basket, and can walk away" {
  tab = visit(:eight, at(22, 18), east)
  hold(tab, "up", 1s)
  expect place(tab) == "Under the dresser"
  tab.click("Sleep")
  tab.click("Sleep and grow")
  wait(3s)
  expect tab.count(css(".carried")) == 1
  expect tab.texts(css("dialog dd")) == ["9 in", "6 in", "5 in"]
  expect tab.texts(css(".opened li")) == ["On the hearth"]
  expect tab.texts(css(".closed li")) == ["Under the dresser", "Under the armchair"]
  tab.click("Get up")
  expect place(tab) == "In your basket"
  hold(tab, "up", 1s)
  expect place(tab) == "The hall"
}

test "a puppy that sleeps in the open wakes up there, one week older however often it's asked" {
  tab = visit(:thirteen, at(21, 22), north, found: [:baby_sock], toys: [:bone])
  tab.click("Sleep")
  tab.click("Sleep and grow")
  tab.press("z")
  tab.press("enter")
  wait(3s)
  expect tab.count(css(".carried")) == 0 and place(tab) == "The hall"
  tab.reload()
  expect age_shown(tab) == "14 weeks old"
}

test "each morning from nine weeks to thirteen has its toy's clue" {
  set_time_limit(2m)
  tab = visit(:eight, at(21, 22), north)
  var clues = List<List<Text>>()
  for _ in 9..=14 {
    sleep_till_morning(tab)
    clues.push(tab.texts(css("dialog .clue")))
    tab.click("Get up")
    expect card_shown(tab) == ""
  }

  expect clues[0] == ["Somebody left the ball in the living room, 9 in up."] and clues[5] == []
  home = build(27)
  expect clues[..5].flat_map(it => it) == Toy.all.map(toy => home.clue(toy))
}

test "a key that's held at bedtime isn't still held afterward" {
  tab = visit(:eight, at(20, 22), east)
  tab.key_down("up")
  tab.press("z")
  tab.press("escape")
  wait(3s)
  expect place(tab) == "The hall"
}

test "in other houses too, each keepsake and toy is named on the last night before it's lost" {
  set_time_limit(3m)
  number = each(3, 500, 999)
  found: List<Keepsake> = each([], [:red_sock, :cheese, :seed_bed, :baby_sock])
  toys: List<Toy> = each([], Toy.all)
  home = build(number)
  tab = visit(:eight, nowhere, north, found: found, house: number, toys: toys)
  for age in Age.all[..6] {
    at_risk = Keepsake.all.filter(keepsake => {
      not found.has(keepsake)
        and home.house.ages_open_alone(home.house.spot_of(keepsake)).last() == age
    })

    missed = Toy.all.filter(toy => toy.age == age and not toys.has(toy))
    listed = treasures(at_risk, missed)
    tab.click("Sleep")
    expect warned_of(tab)
      == at_risk.map(it => "{it.title}") + missed.map(it => "{it.title} will be put away")
    expect tab.texts(css(".at-risk small")) == listed.map(it => home.whereabouts(it))
    expect tab.texts(css("dialog h2")) == [
      match at_risk.size {
        0 if missed.is_empty() => "Ready to grow?"
        0 => "Wait! You'll miss a toy"
        1 => "Wait! You'll outgrow 1 keepsake"
        else => "Wait! You'll outgrow {at_risk.size} keepsakes"
      },
    ]
    expect tab.has_text(css("dialog p"), match at_risk.size {
      0 if missed.is_empty() => "You won't outgrow anything"
      0 => "each toy is only out for one week:"
      1 => "too big ever to reach this again:"
      else => "too big ever to reach these again:"
    })

    tab.click(if listed.is_empty() { "Sleep and grow" } else { "Sleep anyway" })
    wait(2400ms)
    tab.click("Get up")
    expect age_shown(tab) == "{age.weeks + 1} weeks old"
  }
}

// No house has a longer warning than house 3's five keepsakes and the rope at ten weeks.
test "on a phone, the whole of the longest warning is in sight along with its buttons" {
  set_time_limit(2m)
  tab = visit(:ten, nowhere, north, house: 3)
  (width, height) = each((360, 700), (320, 500), (740, 360), (568, 280))
  tab.resize(width, height)
  tab.click("Sleep")
  wait(1s)
  frame = tab.bounding_box(role(:dialog))
  expect 0.0 <= frame.y <= F64(height) - frame.height
  boxes = tab.bounding_boxes(css("dialog :is(h2, li, footer button)"))
  expect boxes.size == 1 + 6 + 2
  for box in boxes {
    expect frame.x <= box.x <= frame.x + frame.width - box.width
    expect frame.y <= box.y <= frame.y + frame.height - box.height
  }
}

test "on a phone, a long morning opens at its heading" {
  set_time_limit(2m)
  tab = visit(:nine, at(3, 23), north)
  tab.resize(740, 360)
  tab.click("Sleep")
  tab.click("Sleep anyway")
  wait(3s)
  expect tab.bounding_box(css("dialog h2")).y >= tab.bounding_box(role(:dialog)).y
}
