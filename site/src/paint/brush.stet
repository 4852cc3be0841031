// The few shapes that everything is painted with.
import browser
import math { tau }
import ../rules/vector { Vector }

pub const pink = "#ff4fa7"
pub const green = "#3dffb0"
pub const red = "#ff2b2b"
pub const gold = "#ffd98a"
pub const cream = "#fff4e2"
pub const ink = "#1a1230"

pub data Brush { pen: CanvasRenderingContext2D }

pub fn Brush.fill(self, color: Str) {
  @pen.fill_style = color
  @pen.fill()
}

pub fn Brush.stroke(self, color: Str, width: F64) {
  @pen.stroke_style = color
  @pen.line_width = width
  @pen.line_cap = :round
  @pen.line_join = :round
  @pen.stroke()
}

pub fn Brush.oval(self, color: Str, x: F64, y: F64, across: F64, down: F64, turn: F64 = 0.0) {
  @pen.begin_path()
  @pen.ellipse(x, y, across, down, turn, 0, tau)
  @fill(color)
}

pub fn Brush.disc(self, color: Str, x: F64, y: F64, radius: F64) {
  @oval(color, x, y, radius, radius)
}

pub fn Brush.ring(self, color: Str, width: F64, center: Vector, radius: F64) {
  @pen.begin_path()
  @pen.arc(center.x, center.y, radius, 0, tau)
  @stroke(color, width)
}

pub fn Brush.box(self, color: Str, x: F64, y: F64, width: F64, height: F64, corner: F64 = 0.0) {
  @pen.begin_path()
  @pen.round_rect(x, y, width, height, [corner])
  @fill(color)
}

// Starts a path through `points`, in which each x is followed by its y.
fn Brush.trace(self, points: [F64]) {
  @pen.begin_path()
  for i in 0..points.size by 2 { @pen.line_to(points[i], points[i + 1]) }
}

pub fn Brush.shape(self, color: Str, points: [F64]) {
  @trace(points)
  @fill(color)
}

pub fn Brush.line(self, color: Str, width: F64, points: [F64]) {
  @trace(points)
  @stroke(color, width)
}

// The three points are the start, the one that it bends toward, and the end.
pub fn Brush.curve(self, color: Str, width: F64, points: [F64; 6]) {
  @pen.begin_path()
  @pen.move_to(points[0], points[1])
  @pen.quadratic_curve_to(points[2], points[3], points[4], points[5])
  @stroke(color, width)
}

// A soft light. `color` has six hex digits, and `strength` runs from 0 to 1.
pub fn Brush.glow(self, color: Str, center: Vector, radius: F64, strength: F64) {
  light = @pen.create_radial_gradient(center.x, center.y, 0, center.x, center.y, radius)
  light.add_color_stop(0, faded(color, strength))
  light.add_color_stop(1, faded(color, 0.0))
  @pen.fill_style = light
  @pen.fill_rect(center.x - radius, center.y - radius, radius * 2.0, radius * 2.0)
}

pub fn Brush.write(self, color: Str, font: Str, words: Str, x: F64, y: F64) {
  @pen.font = font
  @pen.text_align = :center
  @pen.text_baseline = :middle
  @pen.fill_style = color
  @pen.fill_text(words, x, y)
}

// Undoes any transform, clip or style that `paint` sets.
pub fn Brush.layer(self, paint: fn()) {
  @pen.save()
  paint()
  @pen.restore()
}

// Paints a picture off the screen, with `zoom` pixels to each unit of its `size`.
pub fn new_picture(size: Vector, zoom: F64, paint: fn(Brush)) -> HTMLCanvasElement {
  picture = document.create_element("canvas")
  picture.width = (size.x * zoom).ceil()
  picture.height = (size.y * zoom).ceil()
  if picture.get_context("2d") is some(pen) {
    pen.scale(zoom, zoom)
    paint(Brush { pen })
  }

  picture
}

pub fn faded(color: Str, opacity: F64) -> Text {
  "{color}{(opacity * 255.0).to_int_clamped(0, 255).hex(2)}"
}

// A number from 0 to 1 that looks random, but is the same in every frame.
pub fn scatter(index: Int, salt: Int) -> F64 {
  ((F64(index) * 12.9898 + F64(salt) * 78.233).sin() * 43758.5453).floor_mod(1.0)
}
