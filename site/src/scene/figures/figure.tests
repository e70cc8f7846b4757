// Whether the shader puts any of a figure's paint at this point of the picture.
pub fn is_painted(figure: Figure, point: Vec2, light: Light) -> Bool {
  quad = figure.quad()
  offset = (point - quad.center).abs()
  offset.x <= quad.across.x
    and offset.y <= quad.down.y
    and figure.color_at(point, light, 0.001) is not none
}
