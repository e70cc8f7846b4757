// Draws a valley, from the sky to the nearest thing in it. A Scene holds only what's on the GPU or
// is just for show, so a new one can be made at any time.
import browser
import gpu
import graphics as g
import shading { Camera2d, black }
import ../rules/grid { Cell }
import ../rules/valley { Spring, Valley }
import ./air_map { AirMap }
import ./bees
import ./cast
import ./figures/fan
import ./figures/figure
import ./fog
import ./glimmers
import ./ground { Ground }
import ./light { Light }
import ./marker { Marker }
import ./picture { foot_of }
import ./sky
import ./tint { Tint }
import ./walker { Keeper, Walker }
import ./wisps

pub type Scene {
  ground: Ground,
  air: AirMap,
  keeper: Keeper,
  flock: List<Walker>,
  tint: Tint? = none,
  time: F64 = 0.0,
}

pub fn Scene.new(valley: Valley) -> Scene {
  Scene {
    ground: Ground(valley.terrain, valley.land),
    air: AirMap(),
    keeper: Keeper(valley),
    flock: walker.new_flock(valley),
  }
}

// `errand` is the last cell that the player worked on.
pub fn Scene.advance(edit self, valley: Valley, errand: Cell?, seconds: F64) {
  @time += seconds
  @keeper.step(valley, errand, F32(seconds))
  walker.graze(edit @flock, valley, F32(seconds))
}

// Tints the ground by one spring's shelter, or not at all.
pub fn Scene.show_shelter(edit self, valley: Valley, shown: Spring?) {
  if shown is some(spring) and @tint is some(last) and last.is_of(valley, spring) { return }
  @tint = shown.map(spring => Tint(valley, spring))
}

pub fn Scene.light(self, valley: Valley) -> Light { Light(valley.tick, F32(@time)) }

pub fn Scene.draw(
  self,
  canvas: HTMLCanvasElement,
  valley: Valley,
  camera: Camera2d,
  marker: Marker?,
) {
  @air.update(valley)
  standing = cast.figures_in(valley, @keeper.walker, @flock)
  figures = gpu.Buffer.of(standing)
  frame = g.Frame.new(canvas)
  light = @light(valley)
  pixel_size = camera.size.y / F32(frame.height)
  lowering = sky.lowering_for(camera.size.x / camera.size.y)
  frame.render_to_screen(black, (edit pass) => {
    pass.camera = camera
    pass.fill(pixel => {
      at = pixel.position_2d()
      if at.y > 0.0 { black } else { sky.color_at(at, lowering, light, pixel_size) }
    })

    @ground.draw(edit pass, @air, light)
    if @tint is some(wash) { wash.draw(edit pass, @ground, light) }
    figure.draw_shadows(edit pass, figures, light)
    fog.draw(edit pass, @ground, @air, light)
    wisps.draw(edit pass, @ground, @air, light)
    fan.draw_swirls(edit pass, valley.fans.map(cell => foot_of(valley, cell)), light)
    glimmers.draw_glows(edit pass, cast.glows_of(standing), light)
    figure.draw(edit pass, figures, light, pixel_size)
    glimmers.draw_petals(edit pass, valley, light)
    bees.draw(edit pass, valley, light, pixel_size)
    if marker is some(ring) { ring.draw(edit pass, pixel_size) }
  })
}
