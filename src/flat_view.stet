// The shirt laid flat, with each patch labeled with its giver, and one patch's colors in order.
import extra/term_ui as ui
import extra/tui { Run }
import ./body { Part }
import ./commentary { listed }
import ./friends { Friend }
import ./pages { Page, page_of }
import ./palette { backdrop, colored, gray, marigold, plum, white }
import ./patch { Patch }
import ./shirt_view { Cut }
import ./walk { Walk }

pub fn show(walk: Walk, selected: Part, pages_back: Int) {
  ui.label(headline(walk), style: marigold.on(backdrop, bold: true), align: :center)
  ui.label(verdict(walk), align: :center)
  ui.label("")
  ui.canvas(height: :fixed(Cut.large.size().1), (edit frame) => {
    shirt_view.draw(
      edit frame,
      walk.shirt,
      :large,
      part => label(walk.shirt.at(part), part == selected),
    )
  })

  ui.label("")
  page = page_of(walk.shirt.at(selected).coats, pages_back)
  ui.column(padding: (1, 0), () => ui.styled_text(history(selected, page)))
}

fn headline(walk: Walk) -> Text {
  score = "{walk.shirt.friends_worn().size} of {Friend.all.size} friends"
  if not walk.has_arrived() { return "So far, your shirt shows {score}." }
  "You reach Grandmother's in {walk.beat} beats, and your shirt shows {score}."
}

fn verdict(walk: Walk) -> Text {
  missing = Friend.all.filter(friend => not walk.shirt.wears(friend)).map(friend => friend.title)
  match (walk.has_arrived(), missing.size) {
    (false, 0) => "That's everyone. Now get it there!"
    (false, _) => "Still to catch: {listed(missing)}."
    (true, 0) => "\"Every one of them! We are never washing this shirt.\""
    (true, 1) => "\"So nearly everyone! Have a gujiya, and save one for {missing[0]}.\""
    (true, _) => "\"But where are {listed(missing)}?\""
  }
}

fn label(patch: Patch, is_selected: Bool) -> List<Run> {
  name = patch.keeper()?.title else if patch.coats.is_empty() { "" } else { "mixed" }
  if is_selected {
    return [Run { text: "[{name.pad_end(1)}]", style: white.on(plum, bold: true) }]
  }

  [Run { text: name, style: shirt_view.label_style(patch) }]
}

fn history(part: Part, page: Page) -> List<Run> {
  var runs: List<Run> = [colored("Your {part.title}: ", white)]
  if page.coats.is_empty() { runs.push(colored("still white", gray)) }
  if page.earlier > 0 { runs.push(colored("{page.earlier} earlier → ", gray)) }
  for index, coat in page.coats {
    if index > 0 { runs.push(colored(" → ", gray)) }
    wave = if coat.source is :water { "≈" } else { "" }
    runs.push(colored("{wave}{coat.giver.color} {coat.amount}", palette.of_friend(coat.giver)))
  }

  if page.later > 0 { runs.push(colored(" → {page.later} later", gray)) }
  runs
}
