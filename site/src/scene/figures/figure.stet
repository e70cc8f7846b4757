// Anything that stands upright in the valley. Figures are all drawn by one shader, from far to
// near.
import gpu
import graphics as g
import shading { Quad, Rgba, Vec2, rgb, smoothstep, vec2 }
import ../fog
import ../light { Light }
import ./brush { Brush }
import ./fan
import ./fruit_tree { FruitTree }
import ./greenery
import ./homestead { Gait }

pub type Shape =
  | bush(spill: F32, is_young: Bool)
  | oak
  | fir
  | fruit_tree(FruitTree)
  | fan
  | cottage
  | keeper(Gait)
  | sheep(Gait)

// Half the width of the box that a shape is painted in, and its height, in meters.
table extent_of(shape: Shape) -> Vec2 {
  :bush(_, _)    => vec2(1.3, 2.2)
  :oak           => vec2(1.85, 4.15)
  :fir           => vec2(1.4, 4.9)
  :fruit_tree(_) => vec2(1.4, 2.8)
  :fan           => vec2(1.35, 4.95)
  :cottage       => vec2(3.2, 5.9)
  :keeper(_)     => vec2(0.8, 1.95)
  :sheep(_)      => vec2(0.85, 1.05)
}

// The box goes this far below the ground, since a round bush does.
const footing: F32 = 0.35

// `foot` is in the picture, where a meter of the figure is `scale` units long. `seed` is its own
// number from 0 to 1, and `fog` is the depth of the cold air that it stands in.
pub data Figure { shape: Shape, row: F32, foot: Vec2, scale: F32, seed: F32, fog: F32 = 0.0 }

pub fn draw_shadows(edit pass: g.RenderPass, figures: gpu.Buffer<Figure>, light: Light) {
  pass.draw_quads(
    figures,
    :alpha,
    figure => {
      size = extent_of(figure.shape) * figure.scale
      center = figure.foot + vec2(light.source.x * size.y * -0.22, 0.12)
      Quad { center, across: vec2(size.x * 1.15, 0.15), down: vec2(0, size.x * 0.45) }
    },
    (pixel, figure) => {
      // A figure on the ridge would cast its shadow on the sky.
      strength = smoothstep(0.5, 2.5, figure.row) * 0.5
      falloff = smoothstep(0.5, 0.12, (pixel.uv - 0.5).length())
      (light.palette.ambient * 0.03).with_alpha(falloff * strength)
    },
  )
}

// `pixel_size` is in the picture's units.
pub fn draw(edit pass: g.RenderPass, figures: gpu.Buffer<Figure>, light: Light, pixel_size: F32) {
  pass.draw_quads(
    figures,
    :premultiplied,
    figure => figure.quad(),
    (pixel, figure) => figure.color_at(pixel.position_2d(), light, pixel_size),
  )
}

fn Figure.quad(self) -> Quad {
  extent = extent_of(@shape)
  Quad {
    center: @foot - vec2(0, (extent.y - footing) / 2.0 * @scale),
    across: vec2(extent.x * @scale, 0),
    down: vec2(0, (extent.y + footing) / 2.0 * @scale),
  }
}

// The pointer is taken to be this small, in the picture's units, whatever the zoom.
const pinpoint: F32 = 0.001

// Whether a point of the picture is on its paint, or within its outline.
pub fn Figure.covers(self, point: Vec2, light: Light) -> Bool {
  @color_at(point, light, pinpoint) is not none
    or (@distance_to(point, light) is some(distance) and distance <= 0.0)
}

// How far a point is outside its outline, in the picture's units. Fruit trees and fans have one.
pub fn Figure.distance_to(self, point: Vec2, light: Light) -> F32? {
  brush = @brush_at(point, light, pinpoint)
  match @shape {
    :fruit_tree(tree) => tree.distance_to(brush, @seed) * @scale
    :fan => fan.distance_to(brush) * @scale
    else => none
  }
}

fn Figure.brush_at(self, point: Vec2, light: Light, pixel_size: F32) -> Brush {
  Brush { at: (point - @foot) * vec2(1, -1) / @scale, edge: pixel_size * 0.7 / @scale, light }
}

fn Figure.color_at(self, point: Vec2, light: Light, pixel_size: F32) -> Rgba? {
  var brush = @brush_at(point, light, pixel_size)
  match @shape {
    :bush(spill, is_young) => greenery.paint_bush(edit brush, @seed, is_young, spill, point)
    :oak => greenery.paint_oak(edit brush, @seed)
    :fir => greenery.paint_fir(edit brush, @seed)
    :fruit_tree(tree) => tree.paint(edit brush, @seed, @fog)
    :fan => fan.paint(edit brush, @seed)
    :cottage => homestead.paint_cottage(edit brush)
    :keeper(gait) => homestead.paint_keeper(edit brush, gait)
    :sheep(gait) => homestead.paint_sheep(edit brush, gait, @seed)
  }

  if brush.paint.a < 0.003 { return none }

  // Whatever is below the top of the fog fades into the fog that's drawn behind it.
  sunk = smoothstep(-0.15, 1.1, @fog - brush.at.y) * smoothstep(0.1, 0.9, @fog)
  color =
    light.hazed(brush.paint.rgb() / brush.paint.a, @row).mix(fog.color(light) * 0.8, sunk * 0.4)
  color.opaque() * (brush.paint.a * (1.0 - sunk * 0.42))
}
