// The nine bowls, from the easiest to the hardest, and those that come from the kiln.
import json { Json }
import math { pi, tau }
import ./kiln/draft { Draft }
import ./kiln/label { Label }
import ./rules/design { Design, Flower, Patch }
import ./rules/vector { polar, xy }

pub type Finish =
  | celadon
  | cobalt
  | oxblood
  | turquoise
  | tenmoku
  | plum
  | moss
  | persimmon
  | midnight

pub type Species = blossom | daisy | peony | bellflower

pub type Bowl =
  | first_frost
  | four_winds
  | courtyard
  | still_pond
  | rapids
  | sweethearts
  | dry_garden
  | nautilus
  | night_bloom
  | kiln(Draft)

pub Bowl is Json

pub const nine: List<Bowl> = [
  :first_frost,
  :four_winds,
  :courtyard,
  :still_pond,
  :rapids,
  :sweethearts,
  :dry_garden,
  :nautilus,
  :night_bloom,
]

// Its name is what it's saved under, so that mustn't change.
data Particulars { name: Text, title: Text, finish: Finish, species: Species }

fn particulars(name: Str, title: Str, finish: Finish, species: Species) -> Particulars {
  Particulars { name, title, finish, species }
}

fn Bowl.particulars(self) -> Particulars {
  match self {
    :first_frost => particulars("first_frost", "First Frost", :celadon, :blossom)
    :four_winds => particulars("four_winds", "Four Winds", :cobalt, :bellflower)
    :courtyard => particulars("courtyard", "Courtyard", :oxblood, :daisy)
    :still_pond => particulars("still_pond", "Still Pond", :turquoise, :peony)
    :rapids => particulars("rapids", "Rapids", :plum, :blossom)
    :sweethearts => particulars("sweethearts", "Sweethearts", :persimmon, :bellflower)
    :dry_garden => particulars("dry_garden", "Dry Garden", :moss, :daisy)
    :nautilus => particulars("nautilus", "Nautilus", :tenmoku, :peony)
    :night_bloom => particulars("night_bloom", "Night Bloom", :midnight, :blossom)
    :kiln(it) => particulars(it.label.name(), it.label.title(), it.finish(), it.species())
  }
}

pub fn Bowl.name(self) -> Text { @particulars().name }
pub fn Bowl.title(self) -> Text { @particulars().title }
pub fn Bowl.finish(self) -> Finish { @particulars().finish }
pub fn Bowl.species(self) -> Species { @particulars().species }

pub fn Bowl.has_label(self, label: Label) -> Bool { self is :kiln(draft) and draft.label == label }

pub fn Bowl.note(self) -> Str {
  match self {
    :first_frost => "One crack across the bowl, and one branch from it."
    :four_winds => "The way through the center is blocked, so bend round it."
    :still_pond => "The middle has cooled slack, and nothing can cross it."
    :courtyard => "One flower is walled in by the rest. Leave it some tension."
    :rapids => "The dark band is very tight, so the tip will bolt."
    :sweethearts => "Each pair stands close. Line up early, and thread the gap."
    :dry_garden => "There's little tension to spare. Cross from one dark pool to the next."
    :nautilus => "The flowers crowd inward, and every line starves the next."
    :night_bloom => "Thirteen flowers, and everything that you've learned."
    :kiln(draft) => draft.note()
  }
}

pub fn Bowl.design(self) -> Design {
  match self {
    :first_frost => Design {
      flowers: [flower(2.0, -40.0, 14.0), flower(-36.0, 32.0, 13.0), flower(37.0, 30.0, 12.0)],
      tension: 150.0,
      patches: [patch(25.0, -5.0, 45.0, 50.0)],
    }
    :four_winds => Design {
      flowers: [flower(0.0, 0.0, 13.0)] + ring(4, 52.0, 11.0, pi / 4.0),
      patches: [patch(-45.0, 0.0, 38.0, 60.0), patch(45.0, 0.0, 38.0, 60.0)],
    }
    :still_pond => Design {
      flowers: ring(5, 57.0, 10.0, -pi / 2.0),
      tension: 160.0,
      patches: [patch(0.0, 0.0, 50.0, -210.0)],
    }
    :courtyard => Design {
      flowers: [flower(0.0, 0.0, 12.0)] + ring(6, 50.0, 10.0, 0.0),
      tension: 140.0,
    }
    :rapids => Design { flowers: river_banks(), tension: 115.0, patches: river() }
    :sweethearts => Design {
      flowers: ring(4, 47.0, 9.0, 0.45) + ring(4, 47.0, 9.0, 1.03),
      tension: 140.0,
    }
    :dry_garden => Design {
      flowers: ring(2, 22.0, 9.0, 1.2) + ring(5, 56.0, 9.0, 0.3),
      tension: 58.0,
      patches: [patch(0.0, 0.0, 36.0, 150.0)] + ring(5, 54.0, 1.0, 0.93).map(pool),
    }
    :nautilus => Design {
      flowers: spiral(),
      tension: 125.0,
      patches: [patch(0.0, 0.0, 40.0, 55.0)],
    }
    :night_bloom => Design {
      flowers: ring(4, 25.0, 8.0, 0.3) + ring(9, 59.0, 8.5, 0.0),
      tension: 140.0,
      patches: [patch(-30.0, -30.0, 40.0, 65.0), patch(35.0, 30.0, 30.0, -75.0)],
    }
    :kiln(draft) => draft.design()
  }
}

// The nine have their own order, and every kiln bowl comes after them.
pub fn Bowl.position(self) -> Int { nine.find(self) else nine.size }

// How a bowl is asked for. A kiln bowl's draft isn't known until its label has been fired.
pub type Choice = ready(Bowl) | to_fire(Label)

pub fn Bowl.choice(self) -> Choice {
  if self is :kiln(draft) { :to_fire(draft.label) } else { :ready(self) }
}

// The first of the nine follows the last, and a kiln bowl is followed by the next number.
pub fn Choice.next(self) -> Choice {
  match self {
    :ready(bowl) => :ready(nine[(bowl.position() + 1) % nine.size])
    :to_fire(label) => :to_fire(label.next())
  }
}

fn flower(x: F64, y: F64, radius: F64) -> Flower { Flower { place: xy(x, y), radius } }

fn patch(x: F64, y: F64, radius: F64, change: F64) -> Patch {
  Patch { place: xy(x, y), radius, change }
}

fn pool(at: Flower) -> Patch { Patch { place: at.place, radius: 35.0, change: 140.0 } }

fn ring(count: Size, distance: F64, radius: F64, first_angle: F64) -> List<Flower> {
  List.filled_by(count, i => Flower {
    place: polar(distance, first_angle + tau * F64(i) / F64(count)),
    radius,
  })
}

fn spiral() -> List<Flower> {
  List.filled_by(10, i => {
    turns = F64(i)
    Flower {
      place: polar(12.0 + 5.6 * turns, 4.4 * (turns + 0.6).sqrt()),
      radius: 6.5 + 0.45 * turns,
    }
  })
}

fn river() -> List<Patch> {
  List.filled_by(13, i => {
    x = F64(i) * 14.0 - 84.0
    patch(x, 17.0 * (x / 19.0).sin(), 24.0, 95.0)
  })
}

fn river_banks() -> List<Flower> {
  [
    flower(-57.0, -29.0, 9.0),
    flower(-29.0, 9.0, 10.0),
    flower(-3.0, -48.0, 11.0),
    flower(29.0, -9.0, 10.0),
    flower(3.0, 48.0, 11.0),
    flower(57.0, 29.0, 9.0),
  ]
}
