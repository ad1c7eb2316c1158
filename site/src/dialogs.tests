// What all the dialogs have in common.
import test_tabs { BrowserTab, css }
import ./helpers { ask_kiln, open_game, wait_for_kiln }

with test_tabs

type Dialog = help | kiln | give_away | take_over | making_room

// Easy 7 is on the table with three cracks, and the kiln shelf is full.
fn open_on_easy_7(has_touch: Bool = false) -> BrowserTab {
  tab = open_game(is_calm: true, has_touch: has_touch, address: "/#easy-7")
  wait_for_kiln(tab)
  tab.press("s")
  tab.press("t")
  for number in 11..=21 { tab.store(:local, "kiln/easy-{number}/0", "0") }
  tab
}

fn open(tab: BrowserTab, dialog: Dialog) {
  match dialog {
    :help => tab.press("?")
    :kiln => tab.press("k")
    :give_away => tab.click("Give away Easy 7")
    :take_over => for key in ["s", "t"] { tab.press(key) }
    :making_room => ask_kiln(tab, :easy, "8")
  }
}

test "every dialog's heading stands clear of what's below it" {
  set_time_limit(2m)
  tab = open_on_easy_7()
  for width in [1280, 390] {
    tab.resize(width, 800)
    for dialog in Dialog.all {
      open(tab, dialog)
      (heading, below) =
        (tab.bounding_box(css("dialog h2")), tab.bounding_box(css("dialog h2 + *")))
      expect below.y - (heading.y + heading.height) >= 4.0
      tab.press("escape")
    }
  }
}
