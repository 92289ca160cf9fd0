// Canvases that show a line, or a picture in grays. Each is repainted when what it shows changes,
// and when the browser gives it back blank, as it does after losing the GPU.
import browser
import ./geometry { Area, Point, sheet_width }
import ./strands { thread_width }
import ./tiles { Tiles }
import ./line
import ./tones { Tones }

pub view LineCanvas(points: [Point], color: Str = "#17141c", ...canvas) {
  var surface: HTMLCanvasElement? = none
  var painted = Tiles.of([])

  task repaint {
    restart on @surface, points

    canvas = @surface else return
    latest = Tiles.of(points)
    if latest.changed_from(@painted) is some(area) { paint_line(canvas, points, color, area) }
    @painted = latest
  }

  fn adopt(canvas: HTMLCanvasElement) {
    @surface = canvas
    canvas.on_contextrestored(_ => {
      @painted = Tiles.of([])
      repaint.restart()
    })
  }

  <canvas width="1440" height="1800" on.mount={adopt(element)} ...></canvas>
}

pub view TonesCanvas(tones: Tones, ...canvas) {
  var surface: HTMLCanvasElement? = none

  task repaint {
    restart on @surface, tones

    if @surface is some(canvas) { paint_tones(canvas, tones) }
  }

  fn adopt(canvas: HTMLCanvasElement) {
    @surface = canvas
    canvas.on_contextrestored(_ => repaint.restart())
  }

  <canvas on.mount={adopt(element)} ...></canvas>
}

// Repaints one area. The pieces are drawn straight, just as the thread's rules see them.
fn paint_line(canvas: HTMLCanvasElement, points: [Point], color: Str, area: Area) {
  pen = canvas.get_context("2d") else return
  scale = F64(canvas.width) / F64(sheet_width)
  pen.save()
  pen.scale(scale, scale)
  pen.begin_path()
  pen.rect(area.left, area.top, area.right - area.left, area.bottom - area.top)
  pen.clip()
  pen.clear_rect(area.left, area.top, area.right - area.left, area.bottom - area.top)
  pen.stroke_style = color
  stroke_pieces(pen, points, line.pieces_in(points, area.grown(tiles.ink_reach)))
  pen.restore()
}

fn stroke_pieces(pen: CanvasRenderingContext2D, points: [Point], pieces: [Int]) {
  pen.line_width = thread_width
  pen.line_cap = :round
  pen.line_join = :round
  pen.begin_path()
  for i, piece in pieces {
    if i == 0 or pieces[i - 1] != piece - 1 {
      pen.move_to(Int(points[piece].x), Int(points[piece].y))
    }

    pen.line_to(Int(points[piece + 1].x), Int(points[piece + 1].y))
  }

  pen.stroke()
}

// A tone becomes that much of the ink's color over a clear ground, so the paper shows through.
fn paint_tones(canvas: HTMLCanvasElement, tones: Tones) {
  canvas.width = tones.columns
  canvas.height = tones.rows
  pen = canvas.get_context("2d") else return
  image = pen.create_image_data(tones.columns, tones.rows)
  image.data.update((edit bytes) => {
    for i, tone in tones.values {
      bytes[4 * i] = 34
      bytes[4 * i + 1] = 30
      bytes[4 * i + 2] = 38
      bytes[4 * i + 3] = u8((tone * 255.0).to_int_clamped(0, 255))
    }
  })

  pen.put_image_data(image, 0, 0)
}
