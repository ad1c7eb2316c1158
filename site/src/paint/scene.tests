import ../helpers { west }

test "the gold starts from nothing, has run all the way in four seconds, and stays" {
  scene = Scene(:first_frost, false)
  expect scene.showing().gilded == 0.0
  expect Scene { ..scene, seconds_since_ending: each(4.0, 3600.0) }.showing().gilded == 1.0
}

test "the time since a crack's ending starts afresh, even if no frame saw it run" {
  var scene = Scene(:first_frost, false), game = Game(Bowl.first_frost.design())
  scene.advance(9.0, game)
  expect game.start(west) and game.run(60.0, :straight) is not none
  scene.advance(0.1, game)
  scene.advance(0.1, game)
  expect scene.seconds_since_ending == 0.1
}
