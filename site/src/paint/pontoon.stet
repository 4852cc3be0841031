// The floating deck and its dance floor.
import browser
import math { pi }
import ../rules/vector { Vector, bearing }
import ../rules/venue { deck_radius, floor_radius }
import ./brush { Brush, faded, gold, green, new_picture, pink, scatter }
import ./camera { Camera }

const diameter = 2.0 * deck_radius

pub fn paint(brush: Brush, camera: Camera, picture: HTMLCanvasElement, seconds: F64) {
  // The harbor stays level, which is what makes the deck's tilt easy to see.
  Camera { ..camera, slope: Vector {} }.flat(brush, -0.4, () => wake(brush, seconds))

  for (height, color) in [(-0.42, "#1d1638"), (-0.28, "#2d2552"), (-0.14, "#b9a7c4")] {
    camera.flat(brush, height, () => brush.disc(color, 0.0, 0.0, deck_radius))
  }

  for degrees in [-62.0, -37.0, -12.0, 12.0, 37.0, 62.0] {
    camera.standing(brush, bearing(degrees) * deck_radius, () => life_ring(brush))
  }

  camera.flat(brush, 0.0, () => {
    brush.pen.draw_image(picture, -deck_radius, -deck_radius, diameter, diameter)
  })
}

// The deck from above. Its lights are slow to paint, so it's kept as a picture, which is then
// tilted.
pub fn surface(pixels_per_meter: F64) -> HTMLCanvasElement {
  new_picture(Vector { x: diameter, y: diameter }, pixels_per_meter, brush => {
    brush.pen.translate(deck_radius, deck_radius)
    planks(brush)
    brush.layer(() => dance_floor(brush))
    brush.ring(faded(gold, 0.7), 0.05, Vector {}, floor_radius + 0.3)
    brush.glow(gold, Vector {}, 4.5, 0.2)
    brush.glow(pink, Vector { x: -5.0, y: -1.5 }, 5.0, 0.35)
    brush.glow(green, Vector { x: 5.0, y: -1.5 }, 5.0, 0.25)
  })
}

fn wake(brush: Brush, seconds: F64) {
  brush.disc("#04041290", 0.0, 0.2, deck_radius + 0.2)
  for i in 0..3 {
    spread = (seconds * 0.15 + F64(i) / 3.0).floor_mod(1.0)
    brush.ring(faded("#b9b0ff", 0.25 * (1.0 - spread)), 0.04, Vector {}, deck_radius + spread * 1.5)
  }
}

fn life_ring(brush: Brush) {
  brush.ring("#e8dcd8", 7.0, Vector { y: 20.0 }, 13.0)
  brush.pen.set_line_dash([3.0, 17.4])
  brush.stroke("#e2485e", 7.0)
}

// Leaves the brush clipped to the deck.
fn planks(brush: Brush) {
  brush.disc("#38233a", 0.0, 0.0, deck_radius)
  brush.pen.clip()
  for i in -13..13 {
    shade = "hsl(352 20% {31.0 + 6.0 * scatter(i, 0)}%)"
    brush.box(shade, -deck_radius, F64(i) * 0.4, deck_radius * 2.0, 0.365)
  }
}

fn dance_floor(brush: Brush) {
  tile = 0.93
  brush.disc("#362b5c", 0.0, 0.0, floor_radius + 0.3)
  brush.pen.clip()
  brush.pen.rotate(pi / 4.0)
  brush.pen.begin_path()
  for row in -4..4 {
    for column in -4..4 {
      if (row + column) % 2 == 0 {
        brush.pen.rect(F64(column) * tile, F64(row) * tile, tile, tile)
      }
    }
  }

  brush.fill("#483c74")
}
