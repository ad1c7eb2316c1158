// A bowl as the potter made it: where its flowers are, and where its glaze is tight or slack.
import ./lattice { Cell, cell_at, place_of }
import ./tension { Tension }
import ./vector { Vector }

pub data Flower { place: Vector, radius: F64 }

pub fn Flower.heart(self) -> Cell { cell_at(@place) }

// A round patch with a soft edge. Its change is positive where the glaze is tighter.
pub data Patch { place: Vector, radius: F64, change: F64 }

pub data Design { flowers: List<Flower>, tension: F64 = 165.0, patches: List<Patch> = [] }

// Each crack makes at most one new island.
pub fn Design.fewest_cracks(self) -> Int { @flowers.size - 1 }

pub fn Design.cooled(self) -> Tension {
  Tension(node => u8(@stored_at(place_of(node)).to_int_clamped(0, 255)))
}

fn Design.stored_at(self, place: Vector) -> F64 {
  var stored = @tension + ripple(place)
  for patch in @patches {
    nearness = max(1.0 - (place.distance_to(patch.place) / patch.radius).powi(2), 0.0)
    stored += patch.change * nearness * nearness
  }

  // Paint holds no tension. So a crack stalls at a flower's edge, and a flower is never cut in two.
  for flower in @flowers {
    stored *= ((place.distance_to(flower.place) - flower.radius) / 2.0).clamp(0.0, 1.0)
  }

  stored
}

// No glaze is poured quite evenly.
fn ripple(place: Vector) -> F64 {
  9.0 * (place.x * 0.09 + 2.0 * (place.y * 0.05).sin()).sin() * (place.y * 0.08 + 1.0).cos()
}
