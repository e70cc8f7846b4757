// The keeper, the cottage and the sheep.
import shading { Rgb, Vec2, fract, noise, rgb, sin, smoothstep, vec2 }
import ../fog
import ../paint { billows }
import ./brush { Brush }

pub const flame = rgb(1.0, 0.52, 0.14)

// Where the keeper holds the lantern, when facing right.
pub const lantern_at = vec2(0.55, 0.72)

const soot = rgb(0.03, 0.028, 0.03)

// `facing` is 1 for right and -1 for left, and `swing` is how far apart the legs are, from -1 to 1.
pub data Gait { facing: F32, swing: F32 }

pub fn paint_keeper(edit brush: Brush, gait: Gait) {
  brush.at.x *= gait.facing
  brush.light = brush.light.warmed()
  lit = 0.6 + brush.at.x * 2.0
  for side in [F32(-1), 1] {
    brush.fill(
      brush.from_limb(vec2(0, 0.7), vec2(side * (0.06 + gait.swing * 0.2), 0.04), 0.09, 0.07),
      soot,
      lit,
    )
  }

  coat = rgb(0.55, 0.13, 0.06)
  brush.fill(brush.from_limb(vec2(0, 1.2), vec2(0, 0.72), 0.18, 0.26), coat, max(lit, 0.0))
  brush.fill(brush.from_limb(vec2(0.05, 1.22), lantern_at + vec2(0, 0.22), 0.08, 0.06), coat, 1.0)
  brush.fill((brush.at - vec2(0.03, 1.52)).length() - 0.15, rgb(0.8, 0.5, 0.35), 0.9)
  straw = rgb(0.6, 0.45, 0.18)
  brush.fill(brush.from_limb(vec2(-0.28, 1.63), vec2(0.32, 1.65), 0.035, 0.035), straw, 0.7)
  brush.fill(brush.from_limb(vec2(-0.05, 1.72), vec2(0.08, 1.72), 0.1, 0.1), straw, 0.7)
  brush.shine((brush.at - lantern_at).length() - 0.13, flame * (1.0 + brush.light.night * 2.5))
}

pub fn paint_sheep(edit brush: Brush, gait: Gait, seed: F32) {
  brush.at.x *= gait.facing
  for side in [F32(-1), 1] {
    hip = vec2(side * 0.27, 0.4)
    brush.fill(
      brush.from_limb(hip, vec2(hip.x + side * gait.swing * 0.1, 0.02), 0.06, 0.045),
      soot,
      0.5,
    )
  }

  wool = rgb(0.85, 0.82, 0.74).mix(rgb(1.5, 1.15, 0.7), brush.light.night)
  curls = (noise(brush.at * 9.0 + seed * 50.0) - 0.5) * 0.3
  brush.ball(vec2(0.2, 0.55), 0.33, wool, curls)
  brush.ball(vec2(-0.17, 0.56), 0.36, wool, curls)

  // Its head goes down to the grass, and now and then comes up.
  raised = smoothstep(0.3, 0.7, sin(brush.light.time * 0.5 + seed * 60.0))
  brush.fill(
    brush.from_limb(vec2(0.5, 0.45 + raised * 0.28), vec2(0.68, 0.16 + raised * 0.5), 0.13, 0.08),
    soot,
    0.8,
  )
}

pub fn paint_cottage(edit brush: Brush) {
  paint_smoke(edit brush)
  at = brush.at
  brush.light.palette.ambient += flame * (brush.light.night * smoothstep(2.6, -1.0, at.y) * 0.4)
  stones = noise(at * vec2(4, 7))
  whitewash = rgb(0.78, 0.72, 0.6) * (0.85 + stones * 0.2)
  brush.fill(
    brush.from_box(vec2(-1.65, 2.5), vec2(-1.15, 3.95)),
    rgb(0.35, 0.2, 0.15) * (0.7 + stones * 0.5),
    0.6,
  )
  brush.fill(
    brush.from_box(vec2(-2.3, -0.1), vec2(2.3, 1.9)),
    whitewash,
    smoothstep(1.9, 1.2, at.y) * 0.6,
  )

  thatch = rgb(0.36, 0.24, 0.1) * (0.7 + noise(at * vec2(14, 1.5)) * 0.5)
  roof = max(brush.from_box(vec2(-3, 1.7), vec2(3, 3.3)), at.x.abs() - 2.7 + (at.y - 1.7) * 0.5)
  brush.fill(roof, thatch, 0.3 + (at.y - 1.7) * 0.4)
  brush.fill(brush.from_box(vec2(-0.35, -0.1), vec2(0.35, 1.35)), rgb(0.06, 0.16, 0.2), 0.6)

  // Each window has four panes.
  from_center = (vec2(at.x.abs(), at.y) - vec2(1.35, 0.95)).abs()
  pane = ((from_center - 0.2).abs() - 0.16)
  brush.shine(
    max(pane.x, pane.y),
    brush.light.shade(soot * 3.0, 1.0).mix(flame * 1.8, brush.light.night),
  )
}

// On a still, cold night, smoke rises a little way and then lies flat.
fn paint_smoke(edit brush: Brush) {
  downwind = max(brush.at.x + 1.5, 0.0)
  middle = 3.95 + downwind / (downwind + 0.5) * 1.3
  puffs = billows(vec2(brush.at.x * 0.9 - brush.light.time * 0.35, brush.at.y * 2.0))
  thickness = smoothstep(0.3 + downwind * 0.08, 0.0, (brush.at.y - middle).abs())
    * smoothstep(0.0, 0.15, downwind) * smoothstep(4.6, 0.5, downwind)
  brush.paint = fog.color(brush.light).opaque() * (thickness * puffs * 0.7)
}
