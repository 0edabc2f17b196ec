// Plain shapes on a canvas, which all the pictures are made of.
import browser
import math { tau }

pub data Point { x: F64, y: F64 }
pub data Extent { width: F64 = 0.0, height: F64 = 0.0 }
pub data Pen { context: CanvasRenderingContext2D }

pub fn at(x: F64, y: F64) -> Point { Point { x, y } }

pub fn Point.plus(self, x: F64, y: F64) -> Point { at(@x + x, @y + y) }

pub fn Point.distance_to(self, other: Point) -> F64 { (@x - other.x).hypot(@y - other.y) }

pub fn Extent.of_canvas(canvas: HTMLCanvasElement) -> Extent {
  box = canvas.get_bounding_client_rect()
  Extent { width: box.width, height: box.height }
}

// Wipes the canvas and fits it to the screen's pixels. The pen's units are `width` to the canvas.
pub fn Pen.on(canvas: HTMLCanvasElement, width: F64) -> Pen? {
  box = Extent.of_canvas(canvas)
  across = (box.width * window.device_pixel_ratio).round().to_int_clamped(1, 8192)
  down = (box.height * window.device_pixel_ratio).round().to_int_clamped(1, 8192)
  if canvas.width != across { canvas.width = across }
  if canvas.height != down { canvas.height = down }

  context = try canvas.get_context("2d")
  context.reset_transform()
  context.clear_rect(0, 0, across, down)
  context.scale(F64(across) / width, F64(across) / width)
  context.line_cap = :round
  context.line_join = :round
  Pen { context }
}

pub fn Pen.box(self, corner: Point, width: F64, height: F64, color: Str, radius: F64 = 0.0) {
  @context.fill_style = color
  @context.begin_path()
  @context.round_rect(corner.x, corner.y, width, height, [radius])
  @context.fill()
}

pub fn Pen.oval(self, center: Point, radius_x: F64, radius_y: F64, color: Str) {
  @context.fill_style = color
  @context.begin_path()
  @context.ellipse(center.x, center.y, radius_x, radius_y, 0, 0, tau)
  @context.fill()
}

pub fn Pen.dot(self, center: Point, radius: F64, color: Str) {
  @oval(center, radius, radius, color)
}

pub fn Pen.ring(self, center: Point, radius: F64, color: Str, width: F64) {
  @context.stroke_style = color
  @context.line_width = width
  @context.begin_path()
  @context.arc(center.x, center.y, radius, 0, tau)
  @context.stroke()
}

pub fn Pen.shape(self, points: [Point], color: Str) {
  @context.fill_style = color
  @follow(points)
  @context.fill()
}

pub fn Pen.line(self, points: [Point], color: Str, width: F64) {
  @context.stroke_style = color
  @context.line_width = width
  @follow(points)
  @context.stroke()
}

pub fn Pen.dashes(self, points: [Point], color: Str, width: F64, gap: F64 = 5.0) {
  @context.set_line_dash([4.0, gap])
  @line(points, color, width)
  @context.set_line_dash(List<F64>())
}

fn Pen.follow(self, points: [Point]) {
  @context.begin_path()
  for point in points { @context.line_to(point.x, point.y) }
}

pub fn Pen.write(self, text: Str, place: Point, color: Str, align: CanvasTextAlign = :center) {
  @context.font = "600 11px system-ui, sans-serif"
  @context.text_align = align
  @context.text_baseline = :middle
  @context.fill_style = color
  @context.fill_text(text, place.x, place.y)
}

pub fn Pen.faded(self, opacity: F64, draw: fn()) {
  @context.save()
  @context.global_alpha = @context.global_alpha * opacity
  draw()
  @context.restore()
}

// Leaves out whatever is drawn beyond a box's edges.
pub fn Pen.clipped(self, corner: Point, opposite: Point, draw: fn()) {
  @context.save()
  @context.begin_path()
  @context.rect(corner.x, corner.y, opposite.x - corner.x, opposite.y - corner.y)
  @context.clip()
  draw()
  @context.restore()
}

// Draws something whose points are measured from `origin`.
pub fn Pen.placed(self, origin: Point, draw: fn()) {
  @context.save()
  @context.translate(origin.x, origin.y)
  draw()
  @context.restore()
}

// Gives a number from 0 to 1 that looks random, but is the same in every frame.
pub fn scatter(index: Int) -> F64 { ((F64(index) * 12.9898).sin() * 43758.5453).floor_mod(1.0) }
