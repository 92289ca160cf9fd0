// Gives the person their line as a file.
import browser
import ./svg_path
import ./thread { Thread }

pub fn as_svg(line: Thread) {
  Files.download(File([svg_path.picture(line.points)], "a-face-from-far-away.svg"))
}
