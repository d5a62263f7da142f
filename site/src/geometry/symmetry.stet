// Copies and Mirror, which repeat a line or a spot round the center.
import ./curves { Line, reflected, turned }

pub data Symmetry { copies: Int = 1, is_mirrored: Bool = false }

// A line or its reflection, turned that many places clockwise.
pub data Image { line: Line, place: Int, is_reflected: Bool }

// The images go round clockwise, beginning with the line itself.
pub fn Symmetry.images(self, line: Line) -> List<Image> {
  var images = List<Image>()
  for place in 0..@copies {
    turns = F64(place) / F64(@copies)
    images.push(Image { line: turned(line, turns), place, is_reflected: false })
    if @is_mirrored {
      images.push(Image { line: turned(reflected(line), turns), place, is_reflected: true })
    }
  }

  images
}
