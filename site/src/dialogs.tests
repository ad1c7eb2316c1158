// What all the dialogs have in common.
import test_tabs { BoundingBox, BrowserTab, css, wait }
import ./helpers {
  ask_kiln, canvas, is_running, kiln_bowls, open_game, saves, tally, wait_for_kiln,
}

with test_tabs

type Dialog = help | kiln | give_away | take_over | making_room

// Easy 7 is on the table with three cracks, and the kiln shelf is full.
fn open_on_easy_7(browser: Str = "tab") -> BrowserTab {
  tab = open_game(is_calm: true, browser: browser, address: "/#easy-7")
  wait_for_kiln(tab)
  tab.press("s")
  tab.press("t")
  for number in 11..=21 { tab.store(:local, "kiln/easy-{number}/0", "0") }
  tab
}

fn open(tab: BrowserTab, dialog: Dialog) {
  match dialog {
    :help => tab.press("?")
    :kiln => {
      tab.press("k")
      tab.type(css("#number"), "7")
    }
    :give_away => tab.click("Give away Easy 7")
    :take_over => for key in ["s", "t"] { tab.press(key) }
    :making_room => {
      ask_kiln(tab, :easy, "8")
      tab.click(css(".making-room .name", text: "Easy 11"))
    }
  }
}

test "every dialog's heading stands clear of what's below it" {
  set_time_limit(2m)
  tab = open_on_easy_7()
  for width in [1280, 390] {
    tab.resize(width, 800)
    for dialog in Dialog.all {
      open(tab, dialog)
      (heading, below) =
        (tab.bounding_box(css("dialog h2")), tab.bounding_box(css("dialog h2 + *")))
      expect below.y - (heading.y + heading.height) >= 4.0
      tab.press("escape")
    }
  }
}

test "a double click on a dialog's button makes no crack in the bowl behind it" {
  set_time_limit(2m)
  tab = open_game(is_calm: true, address: "/#easy-7")
  tab.resize(1280, 800)
  wait_for_kiln(tab)
  for key in ["s", "t"] { tab.press(key) }
  for (dialog, button) in [
    (Dialog.give_away, "Cancel"),
    (:kiln, "Cancel"),
    (:help, "Back to the bowl"),
  ] {
    open(tab, dialog)
    tab.double_click(button)
    expect tally(tab)[1] == "3 (4 is flawless)" and not is_running(tab)
  }

  open(tab, :give_away)
  tab.double_click(css("dialog .danger"))
  for _ in 0..2 {
    expect tally(tab)[1] == "0 (4 is flawless)" and kiln_bowls(tab) == []
    tab.reload()
    wait_for_kiln(tab)
  }
}

// Where the middle of this box is on the bowl's canvas, if it's over that.
fn over_canvas(tab: BrowserTab, box: BoundingBox) -> (F64, F64)? {
  stage = tab.bounding_box(canvas)
  (x, y) = (box.x + box.width / 2.0 - stage.x, box.y + box.height / 2.0 - stage.y)
  if 0.0 < x < stage.width and 0.0 < y < stage.height { (x, y) } else { none }
}

fn tap_where(tab: BrowserTab, box: BoundingBox) {
  (x, y) = over_canvas(tab, box) else return
  tab.finger_down(canvas, x, y)
  tab.finger_up()
}

const buttons = [
  (Dialog.help, "Back to the bowl"),
  (Dialog.kiln, "Cancel"),
  (Dialog.kiln, "Fire"),
  (Dialog.take_over, "Cancel"),
  (Dialog.take_over, "Take over"),
  (Dialog.making_room, "Cancel"),
  (Dialog.making_room, "Give away Easy 11"),
  (Dialog.give_away, "Cancel"),
  (Dialog.give_away, "Give away"),
]

// What the page shows and has saved after each button, and whether the bowl then has the keys.
fn outcomes(tab: BrowserTab, push: fn(Text)) -> List<Text> {
  buttons.map(((dialog, label)) => {
    open(tab, dialog)
    push(css("dialog button", text: label))
    expect not is_running(tab)
    wait(600ms)
    outcome = "{label}: {tab.is_focused(canvas)} {tab.screen()} {saves(tab).map(it => it.1 else "").join(" ")}"
    tab.press("escape")
    outcome
  })
}

test "with a mouse or a finger, two quick presses on any dialog's button do just what one does" {
  set_time_limit(5m)
  (width, height, is_finger) = each((1280, 800, false), (390, 800, false), (1280, 800, true))
  var seen = List<List<Text>>()
  for is_double in [false, true] {
    tab = open_on_easy_7(browser: "{is_double}")
    tab.resize(width, height)
    seen.push(outcomes(tab, button => {
      if is_finger {
        tab.focus(button)
        box = tab.bounding_box(button)
        tab.tap(button)
        if is_double { tap_where(tab, box) }
      } else if is_double {
        tab.double_click(button)
      } else {
        tab.click(button)
      }
    }))

    tab.close()
  }

  for i, single in seen[0] { expect seen[1][i] == single }
}

test "a double click on Fire leaves a refused number ready to be typed again" {
  tab = open_game()
  tab.press("k")
  tab.type(css("#number"), "0")
  tab.double_click("Fire")
  expect tab.is_visible(css(".kiln .alert")) and tab.is_focused(css("#number"))
}

test "a separate press starts a crack at once, whether it's elsewhere or a moment later" {
  set_time_limit(2m)
  tab = open_on_easy_7()
  tab.resize(1280, 800)
  for is_finger in [false, true] {
    for is_elsewhere in [false, true] {
      open(tab, :kiln)
      box = tab.bounding_box("Cancel")
      (x, y) = over_canvas(tab, box) else panic("Cancel isn't over the bowl")
      if is_finger { tab.tap("Cancel") } else { tab.click("Cancel") }
      if not is_elsewhere { wait(600ms) }
      pressed_x = if is_elsewhere { x - 60.0 } else { x }
      if is_finger {
        tab.finger_down(canvas, pressed_x, y)
      } else {
        tab.point_at(canvas, pressed_x, y)
        tab.pointer_down()
      }

      expect is_running(tab)
      if is_finger { tab.finger_up() } else { tab.pointer_up() }
      tab.press("z")
    }
  }
}
