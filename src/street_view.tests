import ./body { Approach, Side }
import ./clouds { full_strength }
import ./shirt { Shirt }
import ./test_helpers/reading { labels_in, small_label_rows }
import ./town { Load }

type Digits = Int where 1 <= it <= 12

// What's been thrown at a patch, and what's coming to it.
data Stain { giver: Friend, digits: Digits, coming: Load? }

test "however much color is on the shirt, every label can be read whole" (stains: [Stain; 12]) {
  var shirt = Shirt.new()
  for index, stain in stains {
    shirt.dust([Part.all[index]], stain.giver, 10.pow(stain.digits) - 1)
  }

  approach = Approach { heading: :east, throw: :full }
  labels = Part.all.map(part => {
    coming = stains[Int(part)].coming.map(load => Puff { load, approach, strength: full_strength })
    short_label(shirt.at(part), if coming is some(puff) { [puff] } else { [] })
  })

  var frame = tui.Frame.new(Cut.small.size())
  shirt_view.draw(edit frame, shirt, :small, part => labels[Int(part)])
  seen: List<Side> = [:right, :front, :left, :left, :back, :right]
  for from_top, row in small_label_rows {
    height = 3 - from_top
    parts =
      seen.flat_map(side => Part.all.filter(part => (part.side, part.height) == (side, height)))
    written = parts.flat_map(part => labels[Int(part)].map(run => run.text)).join("")
    shown = labels_in(frame.text().lines()[row], :small).replace("L", "").replace("R", "")
    expect shown.replace(" ", "") == written
  }
}
