// Paints pictures on canvases.
import browser
import ./tones { Tones }
import ./strands
import ./geometry { Point, sheet_height, sheet_width }

// A tone becomes that much of the ink's color over a clear ground, so the paper shows through.
pub fn show_tones(canvas: HTMLCanvasElement, tones: Tones) {
  canvas.width = tones.columns
  canvas.height = tones.rows
  pen = canvas.get_context("2d") else return
  var pixels = List<u8>()
  for tone in tones.values {
    pixels.extend([34, 30, 38, u8((tone * 255.0).to_int_clamped(0, 255))])
  }

  image = pen.create_image_data(tones.columns, tones.rows)
  image.data.update((edit bytes) => {
    for i, byte in pixels { bytes[i] = byte }
  })

  pen.put_image_data(image, 0, 0)
}

pub fn show_line(canvas: HTMLCanvasElement, points: [Point]) {
  pen = canvas.get_context("2d") else return
  scale = F64(canvas.width) / F64(sheet_width)
  pen.set_transform(scale, 0, 0, scale, 0, 0)
  pen.clear_rect(0, 0, sheet_width, sheet_height)
  pen.line_width = strands.thread_width
  pen.line_cap = :round
  pen.line_join = :round
  pen.stroke_style = "#17141c"
  pen.begin_path()
  for point in points { pen.line_to(Int(point.x), Int(point.y)) }
  pen.stroke()
}
