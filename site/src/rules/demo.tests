import ../helpers { way_of }
import ../bowls { Bowl }

test "a demo makes the same cracks as its way, at any frame rate" {
  (design, way) = (Bowl.rapids.design(), way_of(:rapids))
  frame = each(0.007, 0.1)
  var demo = Demo(design, way)
  while demo.stroke() is not none { demo.advance(frame) }
  demo.advance(frame)
  expect demo.game == played(design, way) and demo.game == Demo.already_over(design, way).game
}

test "a demo waits before each crack, which then runs at playing speed" {
  (design, way) = (Bowl.first_frost.design(), way_of(:first_frost))
  var demo = Demo(design, way), game = Game(design)
  demo.advance(1.0)
  expect demo.game == game
  demo.advance(1.0)
  demo.advance(2.0)
  expect game.start(way[0].press) and game.run(2.0, :toward(way[0].lead)) is none
  expect demo.game == game
}
