// All that the player did to make one crack. Nothing in the rules is left to chance or depends on
// the frame rate, so making the same moves on the same bowl gives the same game.
import ./tip { Steering }
import ./vector { Vector }

pub data Move { aim: Vector, legs: List<Leg> = [] }

// Part of a crack, through which the steering stayed the same.
pub data Leg { steering: Steering, strides: Size }

pub fn Move.add_stride(edit self, steering: Steering) {
  if edit @legs.last() is some(leg) and leg.steering == steering {
    leg.strides += 1
  } else {
    @legs.push(Leg { steering, strides: 1 })
  }
}

// A damaged move may not be, and a tip that was steered by it would never get anywhere.
pub fn Move.is_finite(self) -> Bool {
  @aim.is_finite() and @legs.all(leg => match leg.steering {
    :straight => true
    :toward(target) => target.is_finite()
    :along(heading) => heading.is_finite()
  })
}
