fn drawn(shirt: Shirt, cut: Cut, label: fn(Part) -> Text) -> Frame {
  var frame = Frame.new(cut.size())
  draw(edit frame, shirt, cut, part => [Run { text: label(part) }])
  frame
}

test "the shirt is seen as an onlooker would see it, with a label on each patch" {
  frame = drawn(Shirt.new(), :small, part => "{part.side.name[..1]}{part.height}")
  expect frame.text().lines() == [
    "    ▄▄▄▀▀▀front ▀▀▀▄▄▄          ▄▄▄▀▀▀ back ▀▀▀▄▄▄",
    "▄▀▀▀▀r3▀▀▀▀▀f3▀▀▀▀l3▀▀▀▀▀▄  ▄▀▀▀▀l3▀▀▀▀▀b3▀▀▀▀r3▀▀▀▀▀▄",
    "▀▀▀▀▀▀▀▀▀▀▀▀▀▀▀▀▀▀▀▀▀▀▀▀▀▀  ▀▀▀▀▀▀▀▀▀▀▀▀▀▀▀▀▀▀▀▀▀▀▀▀▀▀",
    "▀▀  ▀▀▀▀▀▀▀▀▀▀▀▀▀▀▀▀▀▀  ▀▀  ▀▀  ▀▀▀▀▀▀▀▀▀▀▀▀▀▀▀▀▀▀  ▀▀",
    " R  ▀r2▀▀▀▀▀f2▀▀▀▀l2▀▀ L     L  ▀l2▀▀▀▀▀b2▀▀▀▀r2▀▀ R",
    "    ▀▀▀▀▀▀▀▀▀▀▀▀▀▀▀▀▀▀          ▀▀▀▀▀▀▀▀▀▀▀▀▀▀▀▀▀▀",
    "    ▀▀▀▀▀▀▀▀▀▀▀▀▀▀▀▀▀▀          ▀▀▀▀▀▀▀▀▀▀▀▀▀▀▀▀▀▀",
    "    ▀r1▀▀▀▀▀f1▀▀▀▀l1▀▀          ▀l1▀▀▀▀▀b1▀▀▀▀r1▀▀",
    "    ▀▀▀▀▀▀▀▀▀▀▀▀▀▀▀▀▀▀          ▀▀▀▀▀▀▀▀▀▀▀▀▀▀▀▀▀▀",
  ]
}

test "a color is drawn on its own patch, and nowhere else" {
  (cut, part) = (each(Cut.all), each(Part.all))
  var shirt = Shirt.new()
  shirt.dust([part], :gauri, 9)
  for row, runs in drawn(shirt, cut, _ => "").runs() {
    cells = runs.flat_map(run => run.text.char_list().map(glyph => (glyph, run.style.color)))
    for column, (glyph, color) in cells {
      if glyph != '▀' { continue }
      face = Face.all[column / (cut.columns() + gap)]
      is_red = color is :rgb(red, green, _) and Int(red) - green > 50
      expect is_red == (part_at(cut, face, column % (cut.columns() + gap), 2 * row) == part)
    }
  }
}

test "a patch looks most like the friend who keeps it, even if they lead by just 1" {
  var shirt = Shirt.new()
  shirt.dust(Part.all, :gauri, 9)
  shirt.dust(Part.all, :dev, 8)
  var red_cells = 0, blue_cells = 0
  for run in drawn(shirt, :large, _ => "").runs().flat_map(runs => runs) {
    :rgb(red, _, blue) = run.style.color else continue
    cells = run.text.count("▀")
    if red > blue { red_cells += cells } else { blue_cells += cells }
  }

  expect red_cells > 2 * blue_cells and blue_cells > 0
}
