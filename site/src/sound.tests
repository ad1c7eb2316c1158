import test_tabs { wait }
import ./helpers { advice, crack, last_branch, open_game, west }

data Listener {}

Listener is Speaker {
  fn is_awake(self) -> Bool { true }
  fn play(self, _pitch: F64, _volume: F64, _seconds: F64, _delay: F64) {}
}

with test_tabs, Speaker = Listener {}

test "with the sound off, no tone starts for a crack, a flower or the finish" {
  tab = open_game()
  crack(tab, west)
  tones = Speaker.play.calls.size
  expect tones > 0
  tab.press("m")
  crack(tab, last_branch)
  wait(4s)
  expect advice(tab).starts_with("Flawless!") and Speaker.play.calls.size == tones

  tab.press("m")
  tab.click("Start over")
  crack(tab, west)
  expect Speaker.play.calls.size > tones
}
