// The rosette that's pinned on a winning photograph, in pixels from its middle.
import browser
import ../rules/rosette { Rosette }
import ../rules/vector { Vector, bearing }
import ./brush { Brush, ink }

pub table color(rosette: Rosette) -> Literal {
  :bronze => "#e0935a"
  :silver => "#d5dce8"
  :gold   => "#ffcb2e"
}

pub fn paint(brush: Brush, rosette: Rosette) {
  cloth = color(rosette)
  tail = [(0.0, 40.0), (34.0, 190.0), (55.0, 156.0), (92.0, 172.0), (50.0, 30.0)]
  for side in [-1.0, 1.0] {
    brush.shape(cloth, tail.flat_map(((x, y)) => [side * x, y]))
    brush.stroke(ink, 3.0)
  }

  for pleat in 0..16 {
    middle = bearing(22.5 * F64(pleat)) * 84.0
    brush.disc(cloth, middle.x, middle.y, 19.0)
    brush.stroke(ink, 3.0)
  }

  brush.disc(cloth, 0.0, 0.0, 90.0)
  brush.ring(ink, 3.0, Vector {}, 77.0)
  brush.write(ink, "italic bold 48px Georgia, 'Liberation Serif', serif", rosette.name, 0.0, 0.0)
}
