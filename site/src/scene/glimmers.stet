// Small lights and bright specks: the glow of a lamp, and petals that drift off the trees.
import gpu
import graphics as g
import math { pi }
import shading { Quad, Rgb, Vec2, exp, fract, random, sin, smoothstep, vec2 }
import ../rules/tree { bough_count, full_blossom }
import ../rules/valley { Valley }
import ./figures/fruit_tree { petal_color }
import ./light { Light }
import ./picture { foot_of, foreshortening }

pub data Glow { center: Vec2, radius: F32, color: Rgb }

pub fn draw_glows(edit pass: g.RenderPass, glows: [Glow], light: Light) {
  pass.draw_quads(
    gpu.Buffer.of(glows),
    :add,
    glow => Quad.rectangle(glow.center, vec2(2.0, 1.6) * glow.radius, 0),
    (pixel, glow) => {
      distance = (pixel.uv * 2.0 - 1.0).length()
      glow.color.with_alpha(exp(distance * -5.5) * smoothstep(1.0, 0.6, distance) * light.night)
    },
  )
}

const petals_per_tree = 16

data Petal { center: Vec2, spin: F32, color: Rgb, opacity: F32 }

// Each tree sheds petals in proportion to its living blossom. They blow downwind, or just fall in a
// calm, and the time alone says how far they've got.
fn petals(valley: Valley, light: Light) -> List<Petal> {
  wind = valley.wind()
  downwind = vec2(F32(wind.across), F32(wind.down) * foreshortening)
  var all = List<Petal>()
  for tree in valley.trees {
    for k in 0..petals_per_tree * tree.living_blossom() / (bough_count * full_blossom) {
      seed = (tree.cell * petals_per_tree + k) * 3
      age = fract(light.time * 0.17 + random(seed))
      start = foot_of(valley, tree.cell) + vec2(random(seed + 1) * 2.4 - 1.2, -2.6)
      fall = vec2(random(seed + 1) * 3.0 - 1.5, 1.0 + random(seed) * 1.6)
      blown = (downwind * (8.0 + random(seed + 2) * 8.0) + fall) * age
      all.push(Petal {
        center: start + blown + vec2(0, sin(age * 11.0 + F32(k)) * 0.3),
        spin: age * 25.0 + F32(k),
        color: light.shade(petal_color(tree.variety), 0.9),
        opacity: sin(age * pi) * light.bloom,
      })
    }
  }

  all
}

pub fn draw_petals(edit pass: g.RenderPass, valley: Valley, light: Light) {
  pass.draw_quads(
    gpu.Buffer.of(if light.bloom > 0.0 { petals(valley, light) } else { [] }),
    :alpha,
    petal => Quad.rectangle(petal.center, vec2(0.36, 0.2), petal.spin),
    (pixel, petal) => petal.color.with_alpha(
      smoothstep(0.5, 0.3, (pixel.uv - 0.5).length()) * petal.opacity
    ),
  )
}
