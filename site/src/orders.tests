import test_tabs { becomes_true, css, wait }
import ./helpers {
  advice, ask_kiln, crack, fire_bowl, follow, go_to, is_running, open_game, press, saves, tally,
  title, wait_for_ending, wait_for_kiln, way_for, west,
}
import ./kiln/label { Grade }

with test_tabs

test "the kiln says that it's firing, and then puts the bowl on the table" {
  tab = open_game()
  tab.click("New bowl")
  tab.click("Hard (10 to 13 flowers)")
  tab.type(css("#number"), "417")
  tab.press("enter")
  expect advice(tab) == "Firing Hard 417…" and title(tab) == "First Frost"
  wait_for_kiln(tab)
  flowers = firing.fire(Label { grade: :hard, number: 417 }).draft.design().flowers.size
  expect title(tab) == "Hard 417" and 10 <= flowers <= 13
  expect tally(tab) == ["0 of {flowers}", "0 ({flowers - 1} is flawless)"]

  // The bowl has the focus, and not the button that opened the kiln.
  tab.press("space")
  expect is_running(tab)
}

test "a bad number is refused in words, and changes nothing" {
  set_time_limit(2m)
  tab = open_game()
  crack(tab, west)
  before = saves(tab)
  tab.press("k")
  expect tab.value(css("#number")) == ""
  refusal = "That isn't a whole number from 1 to 999999, so nothing was fired."
  for typed in ["0", "1000000", "-3", "4.5", "rz"] {
    tab.type(css("#number"), "")
    for key in typed.chars { tab.press("{key}") }
    expect tab.value(css("#number")) == typed and not tab.is_visible(refusal)
    tab.click("Fire")
    expect tab.is_visible(refusal)
  }

  tab.click("Cancel")
  expect title(tab) == "First Frost" and tally(tab) == ["1 of 3", "1 (2 is flawless)"]
  expect saves(tab) == before

  ask_kiln(tab, :easy, " 007 ")
  wait_for_kiln(tab)
  expect title(tab) == "Easy 7"
  var numbers = Set<Int>()
  for blank in ["", "  "] {
    ask_kiln(tab, :easy, blank)
    wait_for_kiln(tab)
    numbers.add(title(tab).strip_prefix("Easy ")?.to_int() else 0)
  }

  expect numbers.size == 2 and numbers.all(number => 1 <= number <= 999_999 and number != 7)
  go_to(tab, :first_frost)
  expect tally(tab)[0] == "1 of 3"
  tab.click("Undo")
  expect tally(tab)[0] == "0 of 3"
}

test "the kiln remembers its grade until a reload, and never its number" {
  tab = open_game(is_calm: true)
  fire_bowl(tab, :hard, 41)
  for expected in ["Hard 5", "Easy 5"] {
    tab.press("k")
    expect tab.value(css("#number")) == ""
    tab.type(css("#number"), "5")
    tab.press("enter")
    wait_for_kiln(tab)
    expect title(tab) == expected
    tab.reload()
    wait_for_kiln(tab)
  }
}

test "a crack waits while the kiln is open" {
  tab = open_game()
  press(tab, west)
  tab.press("k")
  wait(10s)
  tab.press("escape")
  wait_for_ending(tab)
  expect tally(tab)[0] == "1 of 3"
}

test "keys do nothing to the old bowl during a firing, and choosing another calls it off" {
  tab = open_game()
  crack(tab, west)
  ask_kiln(tab, :easy, "3")
  for key in ["z", "r", "s", "space"] { tab.press(key) }
  expect advice(tab) == "Firing Easy 3…"
  go_to(tab, :first_frost)
  wait(3s)
  expect title(tab) == "First Frost" and tally(tab) == ["1 of 3", "1 (2 is flawless)"]
}

test "Show me finishes a kiln bowl, and so does a pointer that follows it" {
  set_time_limit(5m)
  (grade, number) = each((Grade.easy, 30), (Grade.hard, 999_999))
  tab = open_game(is_calm: true)
  fire_bowl(tab, grade, number)
  way = way_for("{grade.name}-{number}")
  finished = ["{way.size + 1} of {way.size + 1}", "{way.size} ({way.size} is flawless)"]
  tab.press("s")
  expect tally(tab) == finished and tab.stored(:local, "kiln_pieces") is none
  tab.press("escape")
  follow(tab, way)
  expect tally(tab) == finished and advice(tab).starts_with("Flawless!")
  expect tab.is_visible("0 of 9 finished")

  tab.click("Save a picture")
  expect becomes_true(5s, () => tab.downloads().size == 1)
  expect tab.downloads()[0].name == "{grade.title} {number}.png"
  tab.click("Next bowl")
  wait_for_kiln(tab)
  expect title(tab) == if grade == :easy { "Easy 31" } else { "Hard 1" }
}
