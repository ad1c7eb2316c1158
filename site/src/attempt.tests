import ./helpers { way_of }
import ./bowls { nine }
import ./kiln/firing
import ./kiln/label { Label }
import ./rules/demo { Demo }
import ./rules/way { Stroke, after_stroke }

// Watches the whole way, and takes over whenever a crack has just started or ended.
fn expect_exact_take_overs(bowl: Bowl, way: [Stroke]) {
  var demo = Demo(bowl.design(), way)
  var shown: List<Game> = [demo.game]
  while demo.stroke() is not none {
    stage = (demo.game.phase(), demo.game.ends.size)
    demo.advance(0.03)
    if stage == (demo.game.phase(), demo.game.ends.size) { continue }
    if demo.game.phase() == :aiming { shown.push(demo.game) }

    var attempt = Attempt.replayed(bowl, demo.moves_on_offer()) else panic("it can't be replayed")
    expect attempt.game == shown[shown.size - 1]
    if demo.stroke() is none {
      expect after_stroke(attempt.game, way[way.size - 1]) == demo.game
    }

    for earlier in reverse shown[..shown.size - 1] {
      expect attempt.history.undo(edit attempt.game) and attempt.game == earlier
    }

    expect not attempt.history.can_undo()
  }

  expect shown.size == way.size
}

test "on each of the nine, what's taken over is the game that was shown, and so is each Undo" {
  set_time_limit(3m)
  bowl = each(nine)
  expect_exact_take_overs(bowl, way_of(bowl))
}

test "on a kiln bowl, what's taken over is the game that was shown, and so is each Undo" {
  set_time_limit(3m)
  label = Label.from_name(each("easy-7", "medium-2", "hard-417")) else panic("that's no label")
  fired = firing.fire(label)
  expect_exact_take_overs(:kiln(fired.draft), fired.way)
}
