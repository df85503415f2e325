// Gets a canvas ready for each frame.
import browser
import ../rules/plane { Point, point }
import ./camera { Frame }
import ./pen { Pen }

// The canvas's size on the page. It's never zero, so that it's safe to divide by.
pub fn size_of(canvas: HTMLCanvasElement) -> Point {
  point(F64(max(canvas.client_width, 1)), F64(max(canvas.client_height, 1)))
}

// The pixel at a point of the window. The canvas is stretched to a box that needn't be a whole
// number of pixels, and on a small screen that fraction is worth a unit of the seat.
pub fn pixel_under(canvas: HTMLCanvasElement, at: Point) -> Point {
  (box, size) = (canvas.get_bounding_client_rect(), size_of(canvas))
  point(
    (at.x - box.x) * size.x / max(box.width, 1.0),
    (at.y - box.y) * size.y / max(box.height, 1.0),
  )
}

// Gives the canvas as many pixels as it covers, and has the pen draw in the scene's units.
pub fn set_up(pen: Pen, frame: Frame) {
  zoom = frame.zoom * min(window.device_pixel_ratio, 2.0)
  pixels = (frame.size * zoom).map(length => length.round())
  (width, height) = (pixels.x.to_int_clamped(1, 8192), pixels.y.to_int_clamped(1, 8192))
  canvas = pen.canvas
  if canvas.width != width { canvas.width = width }
  if canvas.height != height { canvas.height = height }

  pen.set_transform(zoom, 0, 0, zoom, -frame.corner.x * zoom, -frame.corner.y * zoom)
  pen.line_cap = :round
  pen.line_join = :round
  pen.text_align = :center
  pen.text_baseline = :middle
}
