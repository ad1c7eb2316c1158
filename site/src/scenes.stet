// Says when the stage is to begin a fresh scene, in which the bowl comes glowing from the kiln.
pub var number = 0

pub fn begin_fresh() { @number += 1 }
