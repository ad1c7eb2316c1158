import test_tabs { BrowserTab, TestColor, becomes_true, css, wait }
import ./helpers {
  advice, color, crack, fire_bowl, follow, go_to, half_finished, has_gold_near, kiln_captions,
  open_game, tally, title, wait_for_kiln, way_for, west,
}
import ./kiln/firing { fire }
import ./paint/camera { Camera, display_tilt }
import ./rules/way { played }

with test_tabs

// The colors all over the bowl, once they have settled.
fn settled_colors(tab: BrowserTab) -> List<TestColor> {
  wait(6s)
  List.filled_by(49, i => color(tab, 17.0 * F64(i % 7 - 3), 17.0 * F64(i / 7 - 3)))
}

fn differences(one: [TestColor], other: [TestColor]) -> Int {
  List
    .filled_by(one.size, i => (one[i].r - other[i].r).abs() + (one[i].b - other[i].b).abs())
    .count(it => it > 4)
}

test "a link gives a browser with nothing saved the same bowl" {
  set_time_limit(3m)
  tab = open_game()
  crack(tab, west)
  fire_bowl(tab, :easy, 417)
  easy = settled_colors(tab)
  fire_bowl(tab, :hard, 418)
  next = settled_colors(tab)
  fire_bowl(tab, :hard, 417)
  hard = settled_colors(tab)
  expect tab.address() == "/#hard-417"
  expect differences(hard, easy) > 20 and differences(hard, next) > 20
  tab.click("Copy link")
  expect becomes_true(1s, () => tab.is_visible("The link is copied."))
  expect tab.copied() is some(link) and link.starts_with("http") and link.ends_with("/#hard-417")

  friend = open_game(browser: "friend", address: "/#hard-417")
  wait_for_kiln(friend)
  expect title(friend) == "Hard 417" and tally(friend) == tally(tab)
  expect differences(settled_colors(friend), hard) == 0
}

test "a bad address is refused in words, and the page opens as usual" {
  set_time_limit(2m)
  tab = open_game()
  go_to(tab, :rapids)
  crack(tab, west)
  for ending in ["#hard-0", "#huge-5", "#%E0%A4%A"] {
    other = open_game(address: "/{ending}")
    expect other.is_visible(words.bad_link) and other.address() == "/"
    expect title(other) == "Rapids" and tally(other) == ["0 of 6", "1 (5 is flawless)"]
    other.close()
  }

  expect not tab.is_visible(words.bad_link) and not tab.is_visible("Copy link")
}

test "the address keeps naming the bowl on the table, however it's changed" {
  tab = open_game(address: "/?from=a%20friend#easy-007")
  wait_for_kiln(tab)
  expect title(tab) == "Easy 7" and tab.address() == "/?from=a%20friend#easy-7"
  tab.visit("/?from=a%20friend#medium-3")
  wait_for_kiln(tab)
  expect title(tab) == "Medium 3"
  tab.back()
  wait_for_kiln(tab)
  expect title(tab) == "Easy 7"
  for ending in ["#", "#huge-5"] {
    tab.visit("/?from=a%20friend{ending}")
    expect title(tab) == "Easy 7" and tab.address() == "/?from=a%20friend#easy-7"
  }

  expect tab.is_visible(words.bad_link)
  go_to(tab, :rapids)
  expect tab.address() == "/?from=a%20friend"
}

test "a link wins over the last bowl that was chosen, and comes with its try" {
  set_time_limit(5m)
  tab = open_game(is_calm: true)
  fire_bowl(tab, :easy, 7)
  crack(tab, west)
  go_to(tab, :rapids)
  crack(tab, west)
  tab.reload()
  expect title(tab) == "Rapids" and tab.address() == "/"
  expect half_finished(tab) == ["Rapids: 1 crack", "Easy 7: 1 crack"]
  tab.close()

  linked = open_game(is_calm: true, address: "/#easy-7")
  wait_for_kiln(linked)
  expect title(linked) == "Easy 7" and tally(linked)[1].starts_with("1 (")
  linked.click("Start over")
  way = way_for("easy-7")
  follow(linked, way)
  line = played(fire(Label { grade: :easy, number: 7 }).draft.design(), way).lines()[0]
  seam = Camera { tilt: display_tilt }.project(line[line.size / 3])
  for _ in 0..2 {
    wait(2s)
    expect title(linked) == "Easy 7" and advice(linked).starts_with("Flawless!")
    expect kiln_captions(linked) == ["flawless"] and linked.is_visible("0 of 9 finished")
    expect has_gold_near(linked, seam.x, seam.y)
    linked.reload()
  }

  wait_for_kiln(linked)
  linked.press("n")
  wait_for_kiln(linked)
  expect title(linked) == "Easy 8" and linked.address() == "/#easy-8"
  fire_bowl(linked, :easy, 999_999)
  linked.press("n")
  wait_for_kiln(linked)
  expect title(linked) == "Easy 1"
}
