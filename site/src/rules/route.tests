import ../bowls { Bowl }
import ./design { Patch }
import ./way { played }

test "a way that's found finishes its bowl flawlessly" {
  design = each(Bowl.first_frost, Bowl.courtyard, Bowl.night_bloom).design()
  var dice = random.new(1)
  way = find_way(design, edit dice) else panic("none was found")
  game = played(design, way)
  expect game.is_alone.all(it => it) and game.lines().size == design.flowers.size - 1
}

test "no way is found where slack glaze joins two flowers" {
  design = Design {
    flowers: [xy(-20.0, 0.0), xy(20.0, 0.0), xy(0.0, 50.0)].map(place => Flower {
      place,
      radius: 9.0,
    }),
    patches: [Patch { place: Vector {}, radius: 35.0, change: -255.0 }],
  }

  var dice = random.new(1)
  expect find_way(design, edit dice) is none
}
