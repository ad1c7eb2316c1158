test "the gold starts from nothing, has run all the way in four seconds, and stays" {
  scene = Scene(:first_frost, false)
  expect scene.showing().gilded == 0.0
  expect Scene { ..scene, seconds_since_ending: each(4.0, 3600.0) }.showing().gilded == 1.0
}
