// The awning, its rigging, and the pool that it holds.
import browser
import ../rules/pool { Pool, radius }
import ../rules/vector { Vector, bearing }
import ../rules/venue { awning_height, awning_radius, deck_radius }
import ./brush { Brush, cream, faded, gold, green, pink, scatter }
import ./camera { Camera }

const panels = 36

// A point on the hem, which dips where the pool is dragging it down.
fn hem(camera: Camera, pool: Pool, degrees: F64) -> Vector {
  outward = bearing(degrees)
  nearness = max(outward.dot(pool.center.unit()), 0.0).powi(30)
  camera.at(outward * awning_radius, height: awning_height - 0.4 * pool.droop * nearness)
}

fn seam(camera: Camera, pool: Pool, index: Int) -> Vector {
  hem(camera, pool, 360.0 * F64(index) / F64(panels))
}

pub fn rigging(brush: Brush, camera: Camera, pool: Pool) {
  for degrees in [-148.0, 148.0, -101.0, 101.0] {
    place = bearing(degrees) * (deck_radius - 0.15)
    (foot, top) = (camera.at(place), camera.at(place * 0.88, height: awning_height + 0.3))
    brush.line("#b7a6c9", camera.scale * 0.07, [foot.x, foot.y, top.x, top.y])
    for spread in [-32.0, 0.0, 32.0] {
      knot = hem(camera, pool, degrees + spread)
      brush.line("#d9c9d4", camera.scale * 0.02, [top.x, top.y, knot.x, knot.y])
    }

    brush.glow(gold, top, camera.scale * 0.4, 0.6)
    brush.disc(cream, top.x, top.y, camera.scale * 0.08)
  }
}

pub fn paint(brush: Brush, camera: Camera, pool: Pool, milliliters: Size, seconds: F64) {
  size = radius(milliliters)
  belly(brush, camera, pool, size)
  valance(brush, camera, pool)
  stripes(brush, camera, pool)
  brush.layer(() => {
    outline(brush, camera, pool)
    brush.pen.clip()
    camera.flat(brush, awning_height - 0.05, () => {
      brush.glow("#1a0f3c", pool.center, size + 2.4, 0.5 + 0.2 * size)
      brush.glow(pink, Vector { x: -4.0 }, 3.5, 0.35)
      brush.glow(green, Vector { x: 4.0 }, 3.5, 0.3)
      if size > 0.0 { water(brush, pool, size, seconds) }
    })
  })

  outline(brush, camera, pool)
  brush.stroke(cream, camera.scale * 0.035)
}

fn outline(brush: Brush, camera: Camera, pool: Pool) {
  brush.pen.begin_path()
  for i in 0..=panels {
    point = seam(camera, pool, i)
    brush.pen.line_to(point.x, point.y)
  }
}

fn panel_color(index: Int) -> Str {
  if index % 2 == 0 { "#eadbe0" } else { "#a784bd" }
}

// The underside hangs lowest beneath the pool, and lower as that grows.
fn belly(brush: Brush, camera: Camera, pool: Pool, size: F64) {
  (left, right) = (hem(camera, pool, -80.0), hem(camera, pool, 80.0))
  low = camera.at(pool.center * 0.5, height: awning_height - 1.55 - 0.2 * size)
  spread = camera.scale * 2.0
  brush.pen.begin_path()
  brush.pen.move_to(left.x, left.y)
  brush.pen.bezier_curve_to(low.x - spread, low.y, low.x + spread, low.y, right.x, right.y)
  brush.fill("#5d4787d8")
}

// Scallops and bulbs hang from the near half of the hem.
fn valance(brush: Brush, camera: Camera, pool: Pool) {
  drop = camera.upright() * 0.26
  for i in -panels / 4..panels / 4 {
    (from, to) = (seam(camera, pool, i), seam(camera, pool, i + 1))
    brush.pen.begin_path()
    brush.pen.move_to(from.x, from.y)
    brush.pen.bezier_curve_to(from.x, from.y + drop, to.x, to.y + drop, to.x, to.y)
    brush.fill(panel_color(i))
    bulb = to + Vector { y: drop * 0.85 }
    brush.glow(gold, bulb, camera.scale * 0.22, 0.6)
    brush.disc(cream, bulb.x, bulb.y, camera.scale * 0.04)
  }
}

// The stripes run down to the lowest point, so the cloth is seen to follow the pool.
fn stripes(brush: Brush, camera: Camera, pool: Pool) {
  low = camera.at(pool.center * 0.85, height: awning_height - 0.2)
  sag = Vector { y: camera.upright() * 0.2 }
  for i in 0..panels {
    (from, to) = (seam(camera, pool, i), seam(camera, pool, i + 1))
    (out, back) = ((from + low) / 2.0 + sag, (to + low) / 2.0 + sag)
    brush.pen.begin_path()
    brush.pen.move_to(low.x, low.y)
    brush.pen.quadratic_curve_to(out.x, out.y, from.x, from.y)
    brush.pen.line_to(to.x, to.y)
    brush.pen.quadratic_curve_to(back.x, back.y, low.x, low.y)
    brush.fill(panel_color(i))
    brush.stroke(panel_color(i), 1.0)
  }
}

// From here on, the pool's middle is the origin and its radius is 1.
fn water(brush: Brush, pool: Pool, size: F64, seconds: F64) {
  pen = brush.pen
  pen.translate(pool.center.x, pool.center.y)
  pen.scale(size, size)
  chop = 0.015 + 0.04 * min(pool.velocity.length(), 1.2)
  pen.begin_path()
  for degrees in 0..=360 by 6 {
    angle = F64(degrees).to_radians()
    swell = (angle * 3.0 + seconds * 3.1).sin() + 0.7 * (angle * 5.0 - seconds * 4.3).sin()
    edge = bearing(F64(degrees)) * (1.0 + chop * swell)
    pen.line_to(edge.x, edge.y)
  }

  sheen = pen.create_linear_gradient(-1, -0.3, 1, 0.3)
  for (stop, color) in [(0.0, pink), (0.36, "#7a2aa8"), (0.6, "#145f96"), (1.0, green)] {
    sheen.add_color_stop(stop, color)
  }

  pen.fill_style = sheen
  pen.fill()
  brush.stroke("#eaffffc0", 0.06 / size)
  pen.clip()
  reflections(brush, pool.velocity.x * 0.2, chop, seconds)
  raindrops(brush, size, seconds)
}

fn reflections(brush: Brush, drift: F64, chop: F64, seconds: F64) {
  for i in 0..18 {
    (side, color) = if i % 2 == 0 { (-0.42, "#ff9ad0a0") } else { (0.42, "#9dffd8a0") }
    y = F64(i) / 9.5 - 0.9
    x = side - drift + (F64(i) * 0.9 + seconds * 2.6).sin() * (0.05 + chop * 3.0)
    length = 0.17 + 0.09 * (F64(i) * 2.3 - seconds * 1.9).sin()
    brush.oval(color, x, y, length, 0.04)
  }
}

fn raindrops(brush: Brush, size: F64, seconds: F64) {
  for i in 0..9 {
    life = seconds * 1.2 + scatter(i, 0)
    (turn, age) = (life.floor().to_int_clamped(), life.floor_mod(1.0))
    place = bearing(360.0 * scatter(i, turn)) * scatter(i + 9, turn).sqrt()
    brush.ring(faded("#ffffff", 0.6 * (1.0 - age)), 0.03 / size, place, age * 0.4 / size)
  }
}
