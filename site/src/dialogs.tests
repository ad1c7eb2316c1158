// What all the dialogs have in common.
import test_tabs { BrowserTab, css }
import ./helpers { ask_kiln, is_running, kiln_bowls, open_game, tally, wait_for_kiln }

with test_tabs

type Dialog = help | kiln | give_away | take_over | making_room

// Easy 7 is on the table with three cracks, and the kiln shelf is full.
fn open_on_easy_7(has_touch: Bool = false) -> BrowserTab {
  tab = open_game(is_calm: true, has_touch: has_touch, address: "/#easy-7")
  wait_for_kiln(tab)
  tab.press("s")
  tab.press("t")
  for number in 11..=21 { tab.store(:local, "kiln/easy-{number}/0", "0") }
  tab
}

fn open(tab: BrowserTab, dialog: Dialog) {
  match dialog {
    :help => tab.press("?")
    :kiln => tab.press("k")
    :give_away => tab.click("Give away Easy 7")
    :take_over => for key in ["s", "t"] { tab.press(key) }
    :making_room => ask_kiln(tab, :easy, "8")
  }
}

test "every dialog's heading stands clear of what's below it" {
  set_time_limit(2m)
  tab = open_on_easy_7()
  for width in [1280, 390] {
    tab.resize(width, 800)
    for dialog in Dialog.all {
      open(tab, dialog)
      (heading, below) =
        (tab.bounding_box(css("dialog h2")), tab.bounding_box(css("dialog h2 + *")))
      expect below.y - (heading.y + heading.height) >= 4.0
      tab.press("escape")
    }
  }
}

test "a double click on a dialog's button makes no crack in the bowl behind it" {
  set_time_limit(2m)
  tab = open_game(is_calm: true, address: "/#easy-7")
  tab.resize(1280, 800)
  wait_for_kiln(tab)
  for key in ["s", "t"] { tab.press(key) }
  for (dialog, button) in [
    (Dialog.give_away, "Cancel"),
    (:kiln, "Cancel"),
    (:help, "Back to the bowl"),
  ] {
    open(tab, dialog)
    tab.double_click(button)
    expect tally(tab)[1] == "3 (4 is flawless)" and not is_running(tab)
  }

  open(tab, :give_away)
  tab.double_click(css("dialog .danger"))
  for _ in 0..2 {
    expect tally(tab)[1] == "0 (4 is flawless)" and kiln_bowls(tab) == []
    tab.reload()
    wait_for_kiln(tab)
  }
}
