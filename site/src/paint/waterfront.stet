// The town behind the pontoon, and its neon in the harbor.
import browser
import ../rules/vector { Vector }
import ./brush { Brush, faded, gold, green, new_picture, pink, scatter }
import ./camera { Camera }

// Signs are placed in centimeters from the middle of the shoreline.
data Sign { words: Text, color: Text, x: F64, y: F64, size: F64, turn: F64 = 0.0 }

const signs: List<Sign> = [
  Sign { words: "Flamingo", color: pink, x: -625.0, y: -150.0, size: 46.0, turn: -0.07 },
  Sign { words: "CHIPS", color: green, x: -665.0, y: -55.0, size: 32.0 },
  Sign { words: "BINGO", color: pink, x: -375.0, y: -40.0, size: 22.0 },
  Sign { words: "Lucky Eel", color: green, x: 625.0, y: -145.0, size: 43.0, turn: 0.06 },
  Sign { words: "24h DIVORCE", color: pink, x: 640.0, y: -55.0, size: 25.0 },
  Sign { words: "TOWELS", color: green, x: 372.0, y: -38.0, size: 19.0 },
  Sign { words: "Tunnel of Love", color: pink, x: -115.0, y: -140.0, size: 22.0, turn: -0.05 },
  Sign { words: "DRY CLEANING", color: green, x: 120.0, y: -135.0, size: 18.0 },
  Sign { words: "KARAOKE", color: pink, x: -990.0, y: -95.0, size: 32.0 },
  Sign { words: "ARCADE", color: green, x: 985.0, y: -105.0, size: 32.0 },
]

// On an upright screen, the signs at the sides are out of sight, so these stand above the awning.
const rooftop_signs: List<Sign> = [
  Sign { words: "Flamingo", color: pink, x: -215.0, y: -375.0, size: 50.0, turn: -0.07 },
  Sign { words: "Lucky Eel", color: green, x: 215.0, y: -365.0, size: 46.0, turn: 0.06 },
]

fn shoreline(camera: Camera) -> F64 {
  max(camera.origin.y - 2.7 * camera.elevation * camera.upright(), 1.0).ceil()
}

// The town never changes and its glow is slow to paint, so it's kept as a picture.
pub fn town(camera: Camera, pixel_ratio: F64) -> HTMLCanvasElement {
  size = Vector { x: camera.size.x, y: shoreline(camera) }
  new_picture(size, pixel_ratio, brush => skyline(brush, camera, pixel_ratio))
}

fn skyline(brush: Brush, camera: Camera, pixel_ratio: F64) {
  (pen, shore) = (brush.pen, shoreline(camera))
  wash(brush, Vector { x: camera.size.x + 1.0, y: shore + 1.0 }, 0.0, "#0b0820", "#43205c")

  zoom = camera.upright() / 100.0
  pen.translate(camera.origin.x, shore)
  pen.scale(zoom, zoom)
  is_tall = camera.stretch > 1.1
  for i in -24..24 {
    building(brush, i, "#251645", if is_tall { 430.0 } else { 290.0 }, 1)
  }

  for i in -24..24 { building(brush, i, "#150e2e", 170.0, 2) }
  for sign in if is_tall { rooftop_signs } else { signs } { neon(brush, sign, zoom * pixel_ratio) }
  promenade(brush)
}

// Shades from one color to another, from `top` down to the bottom right `corner`.
fn wash(brush: Brush, corner: Vector, top: F64, upper: Str, lower: Str) {
  shade = brush.pen.create_linear_gradient(0, top, 0, corner.y)
  shade.add_color_stop(0, upper)
  shade.add_color_stop(1, lower)
  brush.pen.fill_style = shade
  brush.pen.fill_rect(0, top, corner.x, corner.y - top)
}

fn building(brush: Brush, index: Int, color: Str, tallest: F64, row: Int) {
  left = F64(index * 104 + row * 45)
  height = tallest * (0.5 + 0.5 * scatter(index, row))
  brush.box(color, left, -height, 98.0, height)
  if scatter(index, row + 5) < 0.45 {
    brush.shape(color, [left, 1.0 - height, left + 49.0, -height - 30.0, left + 98.0, 1.0 - height])
  }

  for pane in 0..(height / 28.0 - 1.0).to_int_clamped() * 4 {
    light = scatter(index * 97 + pane, row)
    if light > 0.3 { continue }
    (x, y) = (left + 12.0 + F64(pane % 4) * 21.0, 14.0 - height + F64(pane / 4) * 28.0)
    brush.box(faded(gold, 0.08 + light * 0.7 * F64(row)), x, y, 10.0, 13.0)
  }
}

fn neon(brush: Brush, sign: Sign, zoom: F64) {
  font = "italic bold {sign.size}px 'Trebuchet MS', Arial, sans-serif"
  pen = brush.pen
  brush.layer(() => {
    pen.translate(sign.x, sign.y)
    pen.rotate(sign.turn)
    pen.font = font
    width = pen.measure_text(sign.words).width + sign.size
    brush.glow(sign.color, Vector {}, width, 0.35)
    brush.box("#120a24d0", -width / 2.0, -sign.size * 0.85, width, sign.size * 1.7, corner: 14.0)
    pen.shadow_color = sign.color
    pen.shadow_blur = 18.0 * zoom
    brush.stroke(sign.color, 3.5)
    brush.write(sign.color, font, sign.words, 0.0, 1.0)
    brush.write("#ffffff70", font, sign.words, 0.0, 1.0)
  })
}

fn promenade(brush: Brush) {
  brush.box("#0a0719", -2500.0, -9.0, 5000.0, 12.0)
  for i in -40..40 {
    lamp = Vector { x: F64(i) * 62.0, y: -12.0 }
    brush.glow(gold, lamp, 14.0, 0.5)
    brush.disc(gold, lamp.x, lamp.y, 2.2)
  }
}

// The harbor is the town upside down, in strips that the waves push from side to side.
pub fn paint(brush: Brush, camera: Camera, picture: HTMLCanvasElement, seconds: F64) {
  (pen, shore, size) = (brush.pen, shoreline(camera), camera.size)
  (width, height) = (F64(picture.width), F64(picture.height))
  pen.draw_image(picture, 0, 0, size.x, shore)
  wash(brush, size, shore, "#1c1240", "#050818")

  strips = 70
  depth = (size.y - shore) / F64(strips)
  brush.layer(() => {
    pen.global_composite_operation = :lighter
    for i in 0..strips {
      near = F64(i) / F64(strips)
      wave = (F64(i) * 1.9 + seconds * 1.7).sin() + (F64(i) * 0.6 - seconds).sin()
      shift = wave * camera.scale * (0.03 + 0.2 * near)
      (from, to) = (height * (0.98 - 0.9 * near), shore + F64(i) * depth)
      pen.global_alpha = 0.55 * (1.0 - near)
      pen.draw_image(picture, 0, from, width, height * 0.013, shift, to, size.x, depth * 0.8)
    }
  })
}

pub fn rain(brush: Brush, camera: Camera, seconds: F64) {
  brush.pen.begin_path()
  for i in 0..130 {
    y = (scatter(i, 1) + seconds * (0.8 + 0.5 * scatter(i, 2))).floor_mod(1.0) * camera.size.y
    x = scatter(i, 3) * (camera.size.x + camera.size.y * 0.1) - y * 0.1
    brush.pen.move_to(x, y)
    brush.pen.line_to(x - camera.scale * 0.025, y + camera.scale * 0.25)
  }

  brush.stroke("#c9d6ff40", 1.2)
}
