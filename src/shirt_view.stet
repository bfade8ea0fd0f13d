// Draws the shirt laid flat, from the front and from the back. Each cell holds two pixels, one
// above the other.
import extra/tui { Frame, Run, Style }
import ./body { Part, Side }
import ./friends { Friend }
import ./palette { Rgb, backdrop, grain, gray, white }
import ./patch { Patch }
import ./shirt { Shirt }

// A size of drawing: the columns across each piece of the shirt, and the rows down each patch.
pub table Cut | sleeve: Size | flank: Size | middle: Size | patch_rows: Size {
  small       | 4            | 5           | 8            | 3
  large       | 6            | 7           | 12           | 5
}

fn Cut.columns(self) -> Size { 2 * (@sleeve + @flank) + @middle }

pub fn Cut.size(self) -> (Size, Size) { (2 * @columns() + gap, 3 * @patch_rows) }

const gap = 2

// From the front, the wearer's right is on the onlooker's left.
table Face | on_left: Side | in_middle: Side | on_right: Side {
  front    | :right        | :front          | :left
  back     | :left         | :back           | :right
}

fn part_at(cut: Cut, face: Face, x: Int, y: Int) -> Part? {
  inset = min(x, cut.columns() - 1 - x)
  past_collar = inset - cut.sleeve - cut.flank
  neck_depth = if face is :front { cut.patch_rows - 1 } else { 2 }
  top = if past_collar > 0 { min(past_collar + 1, neck_depth) } else { -past_collar / 3 }
  is_under_sleeve = inset < cut.sleeve
    and y >= 2 * cut.patch_rows + if inset < cut.sleeve / 2 { 1 } else { 0 }
  if y < top or is_under_sleeve { return none }

  side = if past_collar >= 0 {
    face.in_middle
  } else if x == inset {
    face.on_left
  } else {
    face.on_right
  }

  height = if inset < cut.sleeve { 3 } else { 3 - y / (2 * cut.patch_rows) }
  Part.all.first_where(part => part.side == side and part.height == height)
}

// Each speck of cloth takes one of the patch's colors, by chance, weighted so that the strongest
// stands out. The less color there is, the more white shows through.
fn speck(part: Part, strengths: [Int], x: Int, y: Int) -> Rgb {
  // White patches are shaded like a faint checkerboard, so that they can be told apart.
  shade = 14 * ((Int(part.side) + part.height) % 2)
  if strengths.sum() == 0 { return white.mix(gray, shade + grain(x, y, 6)) }

  weights =
    strengths.map(strength => if strengths.max() == strength { 6 * strength } else { strength })
  var pick = grain(x, y, weights.sum())
  for index, weight in weights {
    pick -= weight
    if pick < 0 {
      depth = min(40 + 6 * strengths.sum(), 100) - grain(y, x, 20)
      return white.mix(palette.of_friend(Friend.all[index]), depth)
    }
  }

  panic("the pick is below the sum of the weights")
}

fn draw_cloth(edit frame: Frame, left: Int, cut: Cut, face: Face, strengths: [List<Int>]) {
  for row in 0..3 * cut.patch_rows {
    for x in 0..cut.columns() {
      pixels = [2 * row, 2 * row + 1].map(
        y => part_at(cut, face, x, y).map(part => speck(part, strengths[Int(part)], x, y))
      )
      match (pixels[0], pixels[1]) {
        (some(upper), lower) => frame.put(left + x, row, "▀", upper.on(lower else backdrop))
        (none, some(lower)) => frame.put(left + x, row, "▄", lower.on(backdrop))
        (none, none) => {}
      }
    }
  }
}

fn put_centered(edit frame: Frame, left: Int, width: Int, row: Int, runs: [Run]) {
  frame.put_row(left + (width - tui.row_width(runs)) / 2, row, runs)
}

fn caption(text: Str) -> List<Run> { [Run { text, style: gray.on(backdrop) }] }

// `label` says what to write on each patch.
pub fn draw(edit frame: Frame, shirt: Shirt, cut: Cut, label: fn(Part) -> List<Run>) {
  strengths = Part.all.map(part => Friend.all.map(friend => shirt.at(part).strength(friend)))
  margin = (frame.columns - cut.size().0) / 2
  for index, face in Face.all {
    left = margin + index * (cut.columns() + gap)
    draw_cloth(edit frame, left, cut, face, strengths)

    middle = left + cut.sleeve + cut.flank
    put_centered(edit frame, middle, cut.middle, 0, caption(face.name))
    for (column, side) in [
      (left, face.on_left),
      (left + cut.columns() - cut.sleeve, face.on_right),
    ] {
      put_centered(
        edit frame,
        column,
        cut.sleeve,
        cut.patch_rows + 1,
        caption(side.name[..1].upper_ascii()),
      )
    }

    strips = [
      (face.on_left, middle - cut.flank, cut.flank),
      (face.in_middle, middle, cut.middle),
      (face.on_right, middle + cut.middle, cut.flank),
    ]
    for (side, column, width) in strips {
      for part in Part.all.filter(each => each.side == side) {
        row = (3 - part.height) * cut.patch_rows + cut.patch_rows / 2
        put_centered(edit frame, column, width, row, label(part))
      }
    }
  }
}

// A label takes the color of the friend who keeps its patch.
pub fn label_style(patch: Patch) -> Style {
  backdrop.on(patch.keeper().map(friend => palette.of_friend(friend)) else white)
}
