// Small tools that the shaders share.
import shading { Vec2, noise, random, vec2 }

// Noise at three scales, from 0 to 1. Turning each one hides the noise's grid.
pub fn billows(at: Vec2) -> F32 {
  noise(at) * 0.55
    + noise(at.rotate(vec2(1.7, 1.2))) * 0.3
    + noise(at.rotate(vec2(2.1, -3.9))) * 0.15
}

// The plane is divided into squares, and each has one speck somewhere near its middle.
// `distance` is how far away this square's is, and `chance` is its own number from 0 to 1.
pub data Speck { distance: F32, chance: F32 }

pub fn speck_near(at: Vec2) -> Speck {
  corner = at.map(F32.floor)
  seed = corner.x.to_int_clamped(-9999, 9999) * 3 + corner.y.to_int_clamped(-9999, 9999) * 60_013
  center = corner + vec2(random(seed), random(seed + 1)) * 0.6 + 0.2
  Speck { distance: (at - center).length(), chance: random(seed + 2) }
}
