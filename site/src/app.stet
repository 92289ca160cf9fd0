import browser
import random
import ./canvas
import ./face { Face }
import ./portrait

fn show_a_face(element: HTMLCanvasElement) {
  var rng = random.new(Random.below(1_000_000))
  canvas.show_tones(element, portrait.paint(Face.random(edit rng), 240))
}

view Page() {
  <canvas role="img" aria-label="The sitter" on.mount={show_a_face(element)}></canvas>
}
