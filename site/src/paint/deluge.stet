// The water that has left the awning.
import browser
import ../rules/traces { Spray, Stain, spray_ticks }
import ../rules/vector { Vector, bearing }
import ../rules/venue { deck_radius }
import ../rules/water { Drop }
import ./brush { Brush, faded, scatter }
import ./camera { Camera }

const tints: List<Text> = ["#ff6fbb", "#5fffc4", "#7fd4ff", "#eaffff"]

// A drop keeps its size and very nearly its bearing as it falls, so those choose its looks.
fn grain(drop: Drop) -> Int {
  drop.milliliters + (drop.position.x.atan2(drop.position.y) * 45.0).floor().to_int_clamped()
}

fn tint(drop: Drop) -> Str { tints[grain(drop).floor_mod(tints.size)] }

// Wide strokes run together into one sheet, and thin ones give it streaks of neon.
pub fn falling(brush: Brush, camera: Camera, drops: [Drop]) {
  for drop in drops { streak(brush, camera, drop, "#58b7f048", 0.012) }
  for drop in drops { streak(brush, camera, drop, faded(tint(drop), 0.8), 0.0032) }
}

fn streak(brush: Brush, camera: Camera, drop: Drop, color: Str, thickness: F64) {
  earlier = Drop { ..drop, age: max(drop.age - 6, 0) }
  head = camera.at(drop.position, height: shown_height(drop))
  tail = camera.at(drop.position - drop.velocity * 0.1, height: shown_height(earlier))
  width = camera.scale * thickness * F64(drop.milliliters).sqrt()
  brush.line(color, width, [tail.x, tail.y, head.x, head.y])
}

// The spout hangs a little below the rest of the hem, and the water has to start from there.
fn shown_height(drop: Drop) -> F64 { drop.height() * 0.93 }

pub fn sprays(brush: Brush, camera: Camera, all: [Spray]) {
  for spray in all {
    drop = spray.splash.drop
    life = F64(spray.age) / F64(spray_ticks)
    seed = (drop.position.x * 9000.0).to_int_clamped()
    force = F64(drop.milliliters).sqrt() / 28.0
    for i in 0..2 {
      fling = bearing(360.0 * scatter(seed, i)) * (force * (0.4 + scatter(seed, i + 2)))
      rise = force * 5.0 * scatter(seed, i + 4) * life * (1.0 - life)
      at = camera.at(
        drop.position + fling * (1.7 * life),
        height: shown_height(drop) * (1.0 - life * life) + rise,
      )
      brush.disc(
        faded(tint(drop), 1.0 - 0.7 * life),
        at.x,
        at.y,
        camera.scale * (0.012 + 0.05 * force * scatter(seed, i + 6)),
      )
    }
  }
}

// These are painted on the deck, in meters.
pub fn stains(brush: Brush, all: [Stain]) {
  brush.disc("transparent", 0.0, 0.0, deck_radius)
  brush.pen.clip()
  for stain in all {
    (at, size) = (stain.position, 0.1 + 0.02 * F64(stain.milliliters).cbrt())
    brush.disc("#2f8fc460", at.x, at.y, size)
    brush.oval("#c8fff050", at.x - size * 0.3, at.y + size * 0.4, size * 0.35, size * 0.07)
  }
}
