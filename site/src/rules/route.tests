import ../bowls { Bowl }
import ./design { Patch }
import ./way { played }

// A search never goes back on a crack, so on a crowded bowl about one in three fails.
test "most searches find a way, and each that's found finishes its bowl flawlessly" {
  set_time_limit(2m)
  design = each(Bowl.first_frost, Bowl.courtyard, Bowl.night_bloom).design()
  ways = [0, 1, 2, 3, 4, 5].filter_map(seed => {
    var dice = random.new(seed)
    find_way(design, edit dice)
  })

  expect ways.size > 3
  for way in ways {
    game = played(design, way)
    expect game.is_alone.all(it => it) and game.lines().size == design.flowers.size - 1
  }
}

test "no way is found where slack glaze joins two flowers" {
  design = Design {
    flowers: [xy(-20.0, 0.0), xy(20.0, 0.0), xy(0.0, 50.0)].map(place => Flower {
      place,
      radius: 9.0,
    }),
    patches: [Patch { place: Vector {}, radius: 35.0, change: -255.0 }],
  }

  var dice = random.new(1)
  expect find_way(design, edit dice) is none
}
