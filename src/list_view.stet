// The list of towns.
import extra/term_ui as ui
import extra/tui { Run }
import ./bests { Bests }
import ./commentary { score_in, town_and_par }
import ./grid { Direction }
import ./palette { backdrop, colored, gray, marigold, plum, white }
import ./towns { TownNumber, town_count }

const towns_per_column = 10
const column_width = 20

const legend = "A best is so many friends in so many beats. A star is all eight within par."

// Returns the town that's listed next to this one, or none at the list's edge.
pub fn beside(town: TownNumber, direction: Direction) -> TownNumber? {
  row = (town - 1) % towns_per_column + direction.south_by
  if not 0 <= row < towns_per_column { return none }
  TownNumber.of(town + direction.south_by + direction.east_by * towns_per_column)
}

pub fn show(picked: TownNumber, bests: Bests) {
  ui.column(gap: 1, padding: (0, 2), () => {
    ui.label("Choose a town", style: marigold.on(backdrop, bold: true), align: :center)
    ui.canvas(height: :fixed(towns_per_column), (edit frame) => {
      for index in 0..town_count {
        (column, row) = (index / towns_per_column, index % towns_per_column)
        frame.put_row(2 + column * column_width, row, [
          number_of(index + 1, picked),
          best_of(index + 1, bests),
        ])
      }
    })

    ui.label(town_and_par(picked), align: :center)
    ui.label(legend, style: gray.on(backdrop), align: :center)
  })
}

fn number_of(town: TownNumber, picked: TownNumber) -> Run {
  number = "{town}".pad_start(2)
  if town != picked { return colored(" {number} ", marigold) }
  Run { text: "[{number}]", style: white.on(plum, bold: true) }
}

fn best_of(town: TownNumber, bests: Bests) -> Run {
  best = bests.of_town(town) else return colored(" -", gray)
  colored(" {score_in(town, best)}", white)
}
