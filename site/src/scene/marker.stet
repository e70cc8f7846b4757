// A ring on the ground, which shows where the keeper's tool will work.
import gpu
import graphics as g
import shading { Quad, Vec2, rgb, smoothstep, vec2 }
import ./picture { foreshortening }

// `radius` is in cells.
pub data Marker { center: Vec2, radius: F32 }

pub fn Marker.draw(self, edit pass: g.RenderPass, pixel_size: F32) {
  squeeze = vec2(1, foreshortening)
  pass.draw_quads(
    gpu.Buffer.of([self]),
    :alpha,
    marker => Quad.rectangle(marker.center, squeeze * (marker.radius * 2.0 + 1.0), 0),
    (pixel, marker) => {
      outside = ((pixel.position_2d() - marker.center) / squeeze).length() - marker.radius
      ring = smoothstep(0.02 + pixel_size * 1.5, 0.02, outside.abs())
      rgb(1.0, 0.7, 0.25).with_alpha(ring * 0.75)
    },
  )
}
