// Draws the picture.
import browser
import graphics { Frame }
import shading { Rgb, Vec2, black, rgb, smoothstep }
import ./camera { Camera }
import ./plate { Plate }

pub fn draw(canvas: HTMLCanvasElement, source: Plate, lens: Camera) {
  Frame.new(canvas).render_to_screen(black, (edit pass) => {
    pass.fill(pixel => color_at(lens.place(pixel.uv), source, lens.pixel))
  })
}

fn color_at(place: Vec2, source: Plate, pixel: F32) -> Rgb {
  if place.x > source.shore(place.y).lead { return rgb(0.8, 0.1, 0.01) }
  copper = smoothstep(-pixel / 2, pixel / 2, source.grain(place).inset)
  rgb(0.6, 0.62, 0.66).mix(rgb(0.3, 0.09, 0.03), copper)
}
