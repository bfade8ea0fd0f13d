// The shirt laid flat, with each patch labeled with its giver, and one patch's totals and colors.
import extra/term_ui as ui
import extra/tui { Run }
import ./body { Part }
import ./commentary { listed, town_and_par }
import ./friends { Friend }
import ./outing { Outing }
import ./pages { Page, page_of }
import ./palette { backdrop, colored, gray, marigold, plum, white }
import ./patch { Patch }
import ./shirt_view { Cut }
import ./walk { Walk }

// The totals and the page share this much of the screen with the blank rows around the shirt. At
// their longest, with eight totals and 16 colors of five digits each, they need all of it.
const text_columns = 80
const text_rows = 6

// The remark goes on the end of the headline.
pub fn show(outing: Outing, remark: Run?) {
  Outing { town_number, walk, picked, pages_back, .. } = outing
  patch = walk.shirt.at(picked)
  rows = totals(patch) + history(picked, page_of(patch.coats, pages_back))

  text = "{town_and_par(town_number)}. {progress(walk)}"
  var headline: List<Run> = [Run { text, style: marigold.on(backdrop, bold: true) }]
  if remark is some(run) { headline.extend([colored(" ", white), run]) }
  ui.styled_text(headline, wraps: false, align: :center)
  ui.label(verdict(walk), align: :center)
  if rows.size < text_rows { ui.label("") }
  ui.canvas(height: :fixed(Cut.large.size().1), (edit frame) => {
    shirt_view.draw(
      edit frame,
      walk.shirt,
      :large,
      part => label(walk.shirt.at(part), part == picked),
    )
  })

  if rows.size < text_rows - 1 { ui.label("") }
  for row in rows { ui.styled_text(row, wraps: false) }
}

fn progress(walk: Walk) -> Text {
  score = "{walk.shirt.friends_worn().size} of {Friend.all.size} friends"
  if not walk.has_arrived() { return "So far, your shirt shows {score}." }
  "Arrived: {score} in {walk.beat} beats."
}

fn verdict(walk: Walk) -> Text {
  missing = Friend.all.filter(friend => not walk.shirt.wears(friend)).map(friend => friend.title)
  match (walk.has_arrived(), missing.size) {
    (false, 0) => "That's everyone. Now get it there!"
    (false, _) => "Still to catch: {listed(missing)}."
    (true, 0) => "\"Every one of them! We are never washing this shirt.\""
    (true, 1) => "\"So nearly everyone! Have a gujiya, and save one for {missing[0]}.\""
    (true, _) => "\"But where are {listed(missing)}?\""
  }
}

fn label(patch: Patch, is_picked: Bool) -> List<Run> {
  name = patch.keeper()?.title else if patch.coats.is_empty() { "" } else { "mixed" }
  if is_picked {
    return [Run { text: "[{name.pad_end(1)}]", style: white.on(plum, bold: true) }]
  }

  [Run { text: name, style: shirt_view.label_style(patch) }]
}

// Lays out a list, breaking rows only between entries, so that no number is parted from its name.
fn list_rows(title: Str, entries: [Run], separator: Str) -> List<List<Run>> {
  var rows = List<List<Run>>(), row: List<Run> = [colored(" {title}", white)]
  for index, entry in entries {
    ending = if index < entries.size - 1 { separator } else { "" }
    runs = [colored(" ", gray), entry, colored(ending, gray)]
    if tui.row_width(row) + tui.row_width(runs) > text_columns { rows.push(replace(edit row, [])) }
    row.extend(runs)
  }

  rows + [row]
}

fn totals(patch: Patch) -> List<List<Run>> {
  entries = patch.totals()
    .map(share => colored("{share.giver.title} {share.total}", palette.of_friend(share.giver)))
  if entries.is_empty() { [] } else { list_rows("Totals:", entries, ",") }
}

fn history(part: Part, page: Page) -> List<List<Run>> {
  var entries = List<Run>()
  if page.coats.is_empty() { entries.push(colored("still white", gray)) }
  if page.earlier > 0 { entries.push(colored("{page.earlier} earlier", gray)) }
  for coat in page.coats {
    wave = if coat.source is :water { "≈" } else { "" }
    entries.push(colored("{wave}{coat.giver.color} {coat.amount}", palette.of_friend(coat.giver)))
  }

  if page.later > 0 { entries.push(colored("{page.later} later", gray)) }
  list_rows("Your {part.title}:", entries, " →")
}
