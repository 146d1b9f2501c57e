import test_tabs { css, role, wait }
import ../rules/age { Age }
import ../rules/keepsake { Keepsake }
import ../rules/samples { at }
import ../visits { east, hold, north, place, visit }

with test_tabs

test "on a French keyboard, the Z that walks forward doesn't also bring bedtime" {
  expect command_for(KeyEvent { key: "z", code: "KeyZ" }) == some(:sleep)
  expect command_for(KeyEvent { key: "z", code: "KeyW" }) is none
}

test "on the common Latin keyboards, every command has a key that doesn't walk" {
  american = "QWERTYUIOPASDFGHJKL;ZXCVBNM"
  letters = each(
    "qwertyuiopasdfghjkl;zxcvbnm",
    "azertyuiopqsdfghjklmwxcvbn,",
    "qwertzuiopasdfghjklöyxcvbnm",
    "',.pyfgcrlaoeuidhtns;qjkxbm",
    "qwfpgjluy;arstdhneiozxcvbkm",
  )

  var reached = Set<Command>(), column = 0
  for letter in letters.chars {
    position = american[column..column + 1]
    column += 1
    code = if position == ";" { "Semicolon" } else { "Key{position}" }
    command = command_for(KeyEvent { key: "{letter}", code }) else continue
    expect not "WASD".contains(position)
    reached.add(command)
  }

  expect reached == Set.of(Command.all)
}

test "on a Russian or a Greek keyboard, a letter counts as the American one in its place" {
  expect command_for(KeyEvent { key: "а", code: "KeyF" }) == some(:sniff)
  expect command_for(KeyEvent { key: "с", code: "KeyC" }) == some(:cushion)
  expect command_for(KeyEvent { key: "т", code: "KeyN" }) == some(:sleep)
  expect command_for(KeyEvent { key: "ь", code: "KeyM" }) == some(:plan)
  expect command_for(KeyEvent { key: "и", code: "KeyB" }) == some(:bark)
  expect command_for(KeyEvent { key: "φ", code: "KeyF" }) == some(:sniff)

  walk = KeyEvent { key: "ц", code: "KeyW" }
  expect steering.is_for_walking(walk) and command_for(walk) is none
}

// A letter each of Cyrillic, Greek, Hebrew, Arabic, Armenian, Georgian, Hangul and Adlam. Then a
// capital, the Thai and Hindi vowel signs on B and F, and the pair that's on an Arabic keyboard's
// B.
const other_scripts = ["ж", "λ", "כ", "ب", "ֆ", "ფ", "ㄹ", "𞤬", "Ж", "\u{0e34}", "ि", "لا"]

test "a letter of any other script does just what the American key in its place does" {
  (key, modifier) = (each(other_scripts), each("", "shift", "ctrl", "alt", "meta", "repeat"))
  for letter in "ABCDEFGHIJKLMNOPQRSTUVWXYZ".chars {
    american = KeyEvent {
      key: if modifier == "shift" { "{letter}" } else { "{letter}".lower_ascii() },
      code: "Key{letter}",
      shift: modifier == "shift",
      ctrl: modifier == "ctrl",
      alt: modifier == "alt",
      meta: modifier == "meta",
      repeat: modifier == "repeat",
    }

    expect command_for(KeyEvent { ..american, key }) == command_for(american)
  }

  for code in ["Semicolon", "BracketLeft", "Digit1", ""] {
    expect command_for(KeyEvent { key, code }) is none
  }
}

test "any other key goes by what it types, wherever it is" {
  key = each("f", "m", "j", "é", "ş", "ß", "đ", "µ", ",", "1", "٣", "№", "\u{301}", "Dead", "")
  for code in ["KeyF", "KeyN", "KeyM", "KeyB", "KeyZ"] {
    expect command_for(KeyEvent { key, code }) == match key {
      "f" => some(:sniff)
      "m" => some(:plan)
      else => none
    }
  }
}

test "on a French keyboard, the comma where M would be does nothing" {
  expect command_for(KeyEvent { key: ",", code: "KeyM" }) is none
}

test "the key on the Sleep button brings bedtime" {
  tab = visit(:eight, at(21, 22), north, found: [:red_sock])
  expect tab.texts(css(".buttons .primary kbd")) == ["N"]
  tab.press("n")
  expect tab.texts(css("dialog h2")) == ["Ready to grow?"]
}

test "the keys still work once the last find has disabled the button that had the focus" {
  tab = visit(:eight, at(22, 18), east, found: Keepsake.all.filter(it => it != :red_sock))
  tab.click("Sniff")
  tab.click("Follow")
  wait(2s)
  expect tab.is_disabled("Sniff") and place(tab) == "Under the dresser"
  hold(tab, "down", 1s)
  expect place(tab) == "The hall"
}

test "a bark shows for a moment, and deepens with age" {
  small = visit(:eight, at(21, 22), north)
  small.press("b")
  expect small.texts(css(".woof")) == ["Yip!"]
  wait(1s)
  expect small.count(css(".woof")) == 0
  small.close()

  large = visit(:fourteen, at(21, 22), north)
  large.click("Bark")
  expect large.texts(css(".woof")) == ["Woof!"]
}

test "each week has its word for a bark" {
  age = each(Age.all)
  tab = visit(age, at(21, 22), north)
  tab.click("Bark")
  expect tab.texts(css(".woof"))
    == [["Yip!", "Yip!", "Arf!", "Arf!", "Ruff!", "Ruff!", "Woof!"][age.weeks - 8]]
}

test "the sound can be turned on, which is remembered, and the game plays with it" {
  set_time_limit(2m)
  tab = visit(:eight, at(22, 25, layer: :high), north)
  expect tab.attribute("Mute", "aria-pressed") == "true"
  tab.click("Mute")
  tab.reload()
  expect tab.attribute("Mute", "aria-pressed") == "false"
  for button in ["Bark", "Sniff", "Follow"] { tab.click(button) }
  wait(5s)
  tab.click("Sleep")
  tab.click("Sleep and grow")
  wait(3s)
  expect tab.is_visible("Get up")
}

test "each button that has only a picture shows its name to someone with only a keyboard" {
  tab = visit(:eight, at(21, 22), north)
  var named = List<Text>()
  for _ in 0..tab.count(css("button")) {
    tab.press("tab")
    wait(1s)
    if tab.texts(css(":focus")).join("") != "" { continue }
    name = tab.name_of(css(":focus"))
    expect tab.texts(role(:tooltip)) == [name]
    named.push(name)
  }

  expect named == ["How to play", "Mute", "Bark"]
}
