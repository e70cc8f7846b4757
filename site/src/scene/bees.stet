// Bees, which gather at the trees in bloom, and most of all where there's shelter.
import gpu
import graphics as g
import math { tau }
import shading { Quad, Rgba, Vec2, cos, direction, random, rgb, sin, vec2 }
import ../rules/valley { Valley }
import ../rules/wind { lane_count }
import ./cast { fruit_tree_scale }
import ./figures/brush { Brush }
import ./light { Light }
import ./picture { foot_of, meters }

const most_per_tree = lane_count + 1

// Half the width of the box that a bee is painted in, in the picture's units.
const half_size: F32 = 0.34

// `facing` is 1 if it's flying to the right, and -1 if to the left.
data Bee { center: Vec2, facing: F32 }

// A tree in bloom has one, and another for each closed lane. The time alone says where they are.
fn swarm(valley: Valley, light: Light) -> List<Bee> {
  var all = List<Bee>()
  if light.bloom == 0.0 { return all }
  for tree in valley.trees {
    if not tree.has_survived() { continue }
    crown = foot_of(valley, tree.cell) - vec2(0, meters(tree.height_of(1)) * fruit_tree_scale)
    for k in 0..=valley.shelter(tree.cell) {
      // Each swings from side to side over the crown, so that it doesn't hide the boughs.
      chance = random(tree.cell * most_per_tree + k)
      swing = light.time * (0.4 + chance * 0.4) + F32(k) * 2.4 + chance * tau
      reach = vec2(2.3, 1.7) * (0.95 + chance * 0.25) * F32(tree.stature()) / 100.0
      orbit = direction(sin(swing) * 1.7 - tau / 4.0) * reach
      all.push(Bee {
        center: crown + orbit + vec2(0, sin(light.time * 7.0 + chance * 50.0) * 0.12),
        facing: if cos(swing) > 0.0 { 1.0 } else { -1.0 },
      })
    }
  }

  all
}

// `pixel_size` is in the picture's units.
pub fn draw(edit pass: g.RenderPass, valley: Valley, light: Light, pixel_size: F32) {
  pass.draw_quads(
    gpu.Buffer.of(swarm(valley, light)),
    :premultiplied,
    bee => Quad.square(bee.center, half_size),
    (pixel, bee) => {
      at = (pixel.position_2d() - bee.center) * vec2(bee.facing, -1) / half_size
      color_at(at, pixel_size * 0.7 / half_size, light)
    },
  )
}

// `at` runs from -1 to 1, with the head to the right and y up. A dark rim sets it off from blossom.
fn color_at(at: Vec2, edge: F32, light: Light) -> Rgba {
  var brush = Brush { at, edge, light }
  (dark, gold) = (rgb(0.03, 0.02, 0.01), rgb(1.0, 0.6, 0.02))
  wing_tip = vec2(-0.25 + sin(light.time * 40.0) * 0.15, 0.62)
  brush.fill(brush.from_limb(vec2(0.1, 0.1), wing_tip, 0.08, 0.24), rgb(0.8, 0.85, 0.9), 0.9)

  body = brush.from_limb(vec2(-0.35, -0.15), vec2(0.4, -0.1), 0.46, 0.4)
  brush.fill(body, dark, 0.9)
  brush.fill(max(body + 0.08, max(0.09 - (at.x + 0.2).abs(), at.x - 0.42)), gold, 0.9)
  brush.paint * light.bloom
}
