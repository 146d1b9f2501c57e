import test_tabs { BoundingBox, becomes_true, css, role, wait }
import ./rules/keepsake { Keepsake }
import ./rules/samples { at }
import ./visits {
  age_shown, east, hint_shown, hold, north, open_saved, sleep_till_morning, tally, visit, west,
}
import ./rules/age { Age }

with test_tabs

const phones = [(360, 740), (320, 500), (874, 350), (740, 360), (568, 280)]

test "a puppy that follows its nose every week finds every keepsake, and is only warned of toys" {
  set_time_limit(5m)
  tab = visit(:eight, at(22, 25, layer: :high), north)
  var counts = List<Text>()
  for week in 8..=14 {
    expect age_shown(tab) == "{week} weeks old"
    while tab.is_enabled("Sniff") {
      tab.click("Sniff")
      tab.click("Follow")
      expect becomes_true(40s, () => not tab.is_visible("Stop"))
    }

    counts.push(tally(tab)[..3].map(text => text[text.size - 3..text.size - 2]).join(" "))
    if week == 14 { break }
    tab.click("Sleep")
    expect tab.texts(css("dialog h2"))
      == [if week == 8 { "Ready to grow?" } else { "Wait! You'll miss a toy" }]
    tab.click(if week == 8 { "Sleep and grow" } else { "Sleep anyway" })
    wait(2400ms)
    tab.click("Get up")
  }

  // Socks, crumbs and warm spots, as worked out from house 27's inches.
  expect counts == ["3 4 2", "3 4 3", "6 4 4", "7 4 4", "7 5 5", "7 6 6", "7 7 7"]
  tab.click("Finish")
  expect tab.has_text(css(".summary"), "You found 21 of 21 keepsakes.")
}

test "pressing things at random breaks nothing" {
  set_time_limit(5m)
  open_saved(none).run_random_steps(60)
}

const over_the_view = css(".tag, .corner, .whereabouts > *, .hint p, .buttons button")

fn expect_apart(boxes: [BoundingBox], width: Int, height: Int) {
  for box in boxes {
    expect 0.0 <= box.x <= F64(width) - box.width and 0.0 <= box.y <= F64(height) - box.height
    expect boxes.count(other => other.overlaps(box)) == 1
  }
}

test "on a phone, nothing is off the screen or over anything else" {
  set_time_limit(3m)
  (width, height) = each(phones)

  // The sofa stops the puppy for two reasons, and the dresser has a sock under it.
  (age, spot, heading, notices) =
    each((Age.ten, at(5, 23), west, 2), (Age.eight, at(22, 18), east, 1))
  tab = visit(age, spot, heading)
  tab.resize(width, height)
  hold(tab, "up", 1s)
  tab.click("Sniff")
  boxes = tab.bounding_boxes(over_the_view)
  expect boxes.size == 9 + notices + if age == :eight { 0 } else { 1 }
  expect_apart(boxes, width, height)

  tab.click("Keepsake plan")
  for leaf in ["Plan", "Keepsakes", "Every place"] {
    tab.click(leaf)
    expect not tab.overflows_horizontally(css("dialog"))
  }
}

test "on a small phone held sideways, the week that the sofa opens isn't under a button" {
  tab = visit(:ten, at(5, 23), west)
  tab.resize(568, 280)
  hold(tab, "up", 600ms)
  outlook = tab.bounding_box(css(".barrier small", text: "Opens at 13 weeks"))
  expect not outlook.overlaps(tab.bounding_box("Sleep"))
}

test "on a phone, a tap moves the cushion, and the clue is clear of the inches and the buttons" {
  set_time_limit(3m)
  (width, height) = each(phones[..] + [(900, 600)])
  tab = visit(:eleven, at(5, 23), west, found: Keepsake.all, cushion: :carried)
  tab.resize(width, height)
  tab.tap("Put down the cushion")
  hold(tab, "up", 1s)
  expect tab.is_visible("On the sofa: 11 in up, and you can jump 10 in.")
  expect hint_shown(tab).contains("Somebody left the rubber duck")
  expect_apart(tab.bounding_boxes(over_the_view), width, height)
  tab.tap("Pick up the cushion")
  expect tab.is_enabled("Put down the cushion")
  expect_apart(tab.bounding_boxes(over_the_view), width, height)
}

test "on a phone, a tap fetches the cushion, or says why not, clear of everything else" {
  set_time_limit(3m)
  (width, height) = each(phones)
  (spot, is_refused) = each((at(12, 18), false), (at(12, 15, layer: :high), true))
  tab = visit(:ten, spot, north, cushion: :lying(at(12, 16)))
  tab.resize(width, height)
  tab.tap("Fetch the cushion")
  expect tab.is_visible("Put down the cushion") == not is_refused
  expect tab.is_visible("You need the cushion to get back down.") == is_refused
  expect_apart(tab.bounding_boxes(over_the_view), width, height)
}

test "on a phone, the first morning opens with the cushion and the clue in sight" {
  set_time_limit(3m)
  (width, height) = each(phones)
  tab = visit(:eight, at(21, 22), north)
  tab.resize(width, height)
  sleep_till_morning(tab)
  boxes = tab.bounding_boxes(css("dialog :is(h2, .news, footer)"))
  expect boxes.size == 4
  expect_apart(boxes, width, height)
  expect boxes.all(box => box.y <= boxes[3].y)
}

test "on a phone, the news of a lost save is in sight along with the welcome's buttons" {
  set_time_limit(2m)
  (width, height) = each(phones)
  tab = open_saved("damaged")
  tab.resize(width, height)
  tab.reload()
  wait(1s)
  frame = tab.bounding_box(role(:dialog))
  boxes = tab.bounding_boxes(css("dialog :is(h2, .lost, footer)"))
  expect boxes.size == 3
  for box in boxes {
    expect frame.y <= box.y <= frame.y + frame.height - box.height - 4.0
  }
}

test "on a phone, every dialog opens with its heading and its answers in sight" {
  set_time_limit(3m)
  (width, height) = each(phones)
  tab = visit(:nine, at(3, 23), north, found: Keepsake.all.filter(it => it != :cheese))
  tab.resize(width, height)
  var presses: List<Text> = ["How to play", "Another house", "Stay here"]
  presses.extend(["Sleep", "Sleep anyway", "Get up"])
  for _ in 10..14 { presses.extend(["Sleep", "Sleep anyway", "Get up"]) }
  presses.extend(["Finish", "See the plan"])
  for button in presses {
    tab.click(button)
    if button is "Stay here" | "Get up" { continue }
    wait(3s)
    frame = tab.bounding_box(role(:dialog))
    boxes = tab.bounding_boxes(css("dialog :is(h2, input, footer)"))
    for box in boxes {
      expect frame.y <= box.y <= frame.y + frame.height - box.height
      expect boxes.count(other => other.overlaps(box)) == 1
    }
  }
}
