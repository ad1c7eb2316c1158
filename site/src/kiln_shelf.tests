import test_tabs { BrowserTab, becomes_true, css, wait }
import ./helpers {
  advice, ask_kiln, crack, cracks, cracks_on, fire_bowl, follow, give_away, go_to, half_finished,
  is_running, kiln_bowls, kiln_captions, open_game, point, press, question, saves, tally, title,
  wait_for_ending, wait_for_kiln, way_for, west,
}

with test_tabs

test "a bowl joins the shelf when its first crack ends, and stays when that's undone" {
  set_time_limit(2m)
  tab = open_game()
  fire_bowl(tab, :easy, 7)
  press(tab, west)
  tab.press("z")
  expect kiln_bowls(tab) == [] and saves(tab) == []
  crack(tab, west)
  fire_bowl(tab, :medium, 2)
  expect kiln_bowls(tab) == ["Easy 7"]
  crack(tab, west)
  expect cracks_on(tab, "Easy 7") == "1"
  tab.press("z")
  tab.reload()
  expect kiln_bowls(tab) == ["Medium 2", "Easy 7"] and half_finished(tab) == ["Medium 2: 1 crack"]
  expect tab.count(css(".kiln-shelf .vacant")) == 10
}

test "the page opens on a kiln bowl that was last chosen and has cracks, and can show its way" {
  set_time_limit(2m)
  tab = open_game()
  fire_bowl(tab, :easy, 7)
  crack(tab, west)
  other = open_game()
  wait_for_kiln(other)
  expect title(other) == "Easy 7" and cracks(other) == "1"
  other.press("s")
  expect advice(other).starts_with("You're watching")

  fire_bowl(tab, :easy, 8)
  expect title(open_game()) == "First Frost"
}

test "the shelf keeps a kiln bowl's best piece, beside a new try at it" {
  set_time_limit(3m)
  tab = open_game()
  fire_bowl(tab, :easy, 7)
  follow(tab, way_for("easy-7"))
  expect kiln_captions(tab) == ["flawless"] and tab.stored(:local, "shelf") is none
  tab.press("r")
  crack(tab, west)
  other = open_game()
  expect kiln_captions(other) == ["flawless"] and half_finished(other) == ["Easy 7: 1 crack"]
}

test "two tabs lose neither's bowl, and a damaged try costs no other" {
  set_time_limit(3m)
  (one, other) = (open_game(), open_game())
  fire_bowl(one, :easy, 1)
  fire_bowl(other, :hard, 2)

  // Both cracks run at once.
  press(one, west)
  crack(other, west)
  expect becomes_true(30s, () => not is_running(one))
  third = open_game()
  for tab in [one, other, third] {
    expect half_finished(tab).sorted() == ["Easy 1: 1 crack", "Hard 2: 1 crack"]
  }

  expect cracks_on(third, "Hard 2") == "1" and cracks_on(third, "Easy 1") == "1"
  third.store(:local, "try/easy-1", "damaged")
  fourth = open_game()
  expect cracks_on(fourth, "Hard 2") == "1" and cracks_on(fourth, "Easy 1") == "0"
  crack(fourth, west)
  expect cracks(fourth) == "1"
}

test "no other damage takes a bowl off the shelf, costs its try, or changes which bowl it is" {
  set_time_limit(3m)
  tab = open_game()
  fire_bowl(tab, :easy, 7)
  crack(tab, west)
  (played, keys) = (tally(tab), tab.stored_keys(:local).filter(key => not key.starts_with("try/")))
  tab.store(:local, "kiln/nonsense", "1")
  forged = `{"kiln":{"label":{"grade":"easy","number":7},"order":9}}`
  expect tab.stored(:local, "last_bowl")?.starts_with(forged.cut('9').0) == true
  for damaged in ["", "-9223372036854775808", "9223372036854775807", forged] {
    for key in keys + ["kiln_pieces"] { tab.store(:local, key, damaged) }
    other = open_game()
    expect kiln_bowls(other) == ["Easy 7"] and cracks_on(other, "Easy 7") == "1"
    expect tally(other) == played
    other.close()
  }
}

test "if nothing can be saved, the bowl is on this tab's shelf, and is saved once it can be" {
  set_time_limit(2m)
  tab = open_game()
  fire_bowl(tab, :easy, 7)
  tab.set_storage_full(true)
  follow(tab, way_for("easy-7")[..1])
  expect tab.texts(css(".card-of-bowl .alert"))[0].starts_with("This browser couldn't save Easy 7.")
  go_to(tab, :rapids)
  expect cracks_on(tab, "Easy 7") == "1"
  tab.set_storage_full(false)
  follow(tab, way_for("easy-7")[1..2])
  expect half_finished(open_game()) == ["Easy 7: 2 cracks"]
}

test "Give away asks first, and then removes only that bowl's piece and try" {
  set_time_limit(3m)
  tab = open_game()
  fire_bowl(tab, :easy, 70)
  crack(tab, west)
  without_it = saves(tab)
  fire_bowl(tab, :easy, 7)
  follow(tab, way_for("easy-7"))
  tab.press("r")
  crack(tab, west)
  with_it = saves(tab)
  tab.click("Give away Easy 7")
  expect tab.is_visible("Give away Easy 7?")
  tab.click("Cancel")
  expect saves(tab) == with_it and cracks(tab) == "1"

  // It stays on the table, uncracked, and Undo can't bring its try back.
  give_away(tab, "Easy 7")
  expect title(tab) == "Easy 7" and cracks(tab) == "0" and tab.is_disabled("Undo")
  expect advice(tab).starts_with("Press") and kiln_bowls(tab) == ["Easy 70"]
  expect saves(tab).filter(it => it.0 != "kiln_pieces") == without_it
  expect tab.stored(:local, "kiln_pieces") == `{"pieces":[]}`

  // The one that isn't on the table goes too, with the try that was waiting.
  crack(tab, west)
  give_away(tab, "Easy 70")
  expect cracks(tab) == "1" and kiln_bowls(tab) == ["Easy 7"]
  fire_bowl(tab, :easy, 70)
  expect cracks(tab) == "0" and tab.is_disabled("Undo")
}

test "a crack waits while Give away asks, and runs on after Escape" {
  set_time_limit(2m)
  tab = open_game()
  fire_bowl(tab, :easy, 7)
  way = way_for("easy-7")
  follow(tab, way[..1])
  press(tab, way[1].press)
  point(tab, way[1].lead)
  wait(200ms)
  tab.click("Give away Easy 7")
  wait(20s)
  expect tab.is_visible(question) and is_running(tab)
  tab.press("escape")
  wait_for_ending(tab)
  expect tally(tab) == ["1 of 5", "2 (4 is flawless)"]
  expect kiln_bowls(tab) == ["Easy 7"] and half_finished(tab) == ["Easy 7: 2 cracks"]
}

test "a bowl that another tab gives away is gone here too, unless it's on the table" {
  set_time_limit(3m)
  one = open_game()
  for number in [1, 2] {
    fire_bowl(one, :easy, number)
    follow(one, way_for("easy-{number}")[..1])
  }

  other = open_game()
  give_away(other, "Easy 1")
  give_away(other, "Easy 2")
  expect kiln_bowls(one) == [] and cracks(one) == "1"
  follow(one, way_for("easy-2")[1..2])
  expect half_finished(other) == ["Easy 2: 2 cracks"]
  fire_bowl(one, :easy, 1)
  expect cracks(one) == "0"
}

fn easy_titles(newest: Int, oldest: Int) -> List<Text> {
  List.filled_by(newest - oldest + 1, i => "Easy {newest - i}")
}

fn is_asking(tab: BrowserTab) -> Bool { tab.is_visible("Which will you give away?") }

fn make_room(tab: BrowserTab, bowl_title: Str) {
  tab.click(css(".making-room .name", text: bowl_title))
  tab.click(css(".making-room .danger", text: "Give away {bowl_title}"))
  wait_for_kiln(tab)
}

test "with twelve on the shelf, firing another first asks which to give away" {
  set_time_limit(10m)
  tab = open_game()
  for number in 1..=12 {
    fire_bowl(tab, :easy, number)
    crack(tab, west)
  }

  fire_bowl(tab, :easy, 5)
  expect cracks(tab) == "1" and kiln_bowls(tab) == easy_titles(12, 1)
  before = saves(tab)
  ask_kiln(tab, :easy, "13")
  expect is_asking(tab) and tab.is_disabled(css(".making-room .danger"))
  tab.click(css(".making-room .name", text: "Easy 5"))
  tab.click("Cancel")
  wait(1s)
  expect title(tab) == "Easy 5" and cracks(tab) == "1" and saves(tab) == before

  // A link asks too, whether it's changed to or opened.
  tab.visit("/#easy-13")
  other = open_game(address: "/#easy-13")
  for asking in [tab, other] {
    expect is_asking(asking)
    asking.press("escape")
    wait(1s)
    expect title(asking) == "Easy 5" and asking.address() == "/#easy-5" and cracks(asking) == "1"
    expect kiln_bowls(asking) == easy_titles(12, 1) and saves(asking) == before
  }

  other.press("s")
  expect advice(other).starts_with("You're watching")
  other.close()
  ask_kiln(tab, :easy, "13")
  make_room(tab, "Easy 1")
  expect title(tab) == "Easy 13" and kiln_bowls(tab) == easy_titles(12, 2)
  crack(tab, west)
  expect kiln_bowls(tab) == easy_titles(13, 2)
  tab.press("n")
  expect is_asking(tab)
}

test "two tabs may overfill the shelf, and nothing is dropped" {
  set_time_limit(3m)
  (one, other) = (open_game(), open_game())
  for number in 1..=11 { one.store(:local, "kiln/easy-{number}/0", "{number}") }
  fire_bowl(one, :easy, 12)
  fire_bowl(other, :easy, 13)
  crack(one, west)
  crack(other, west)
  expect kiln_bowls(one) == easy_titles(13, 1) and kiln_bowls(open_game()) == easy_titles(13, 1)
  ask_kiln(one, :easy, "14")
  make_room(one, "Easy 2")
  expect title(one) == "Easy 14" and kiln_bowls(other).size == 12
}

test "a bowl can be given away while nothing more can be saved, or while it's being watched" {
  set_time_limit(3m)
  tab = open_game()
  fire_bowl(tab, :easy, 7)
  follow(tab, way_for("easy-7"))
  tab.press("s")
  tab.set_storage_full(true)
  give_away(tab, "Easy 7")
  expect kiln_bowls(tab) == [] and advice(tab).starts_with("You're watching")
  tab.click("Back")
  expect title(tab) == "Easy 7" and cracks(tab) == "0"
}
