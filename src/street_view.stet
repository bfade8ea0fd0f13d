// The street screen: the map and the words around it, the labeled shirt and the list of friends.
import extra/term_ui as ui
import extra/tui { Run }
import ./body { Part }
import ./clouds { Puff }
import ./commentary
import ./forecast
import ./friends { Friend }
import ./map_view
import ./outing { Outing }
import ./palette { backdrop, banner, colored, gray, marigold, white }
import ./patch { Patch }
import ./shirt_view { Cut }
import ./walk { Walk }

// The remarks go on the end of the town's sign.
pub fn show(outing: Outing, remarks: [Run]) {
  stretch = outing.walk.town.stretch_at(outing.walk.spot)
  ui.row(padding: (1, 0), () => {
    ui.styled_text(
      [colored("{stretch.title}  ", marigold), colored(stretch.tip, white)],
      wraps: false,
    )
    ui.spacer()
    ui.label("beat {outing.walk.beat}", style: gray.on(backdrop))
  })

  ui.canvas(height: :fixed(outing.walk.town.rows.size), (edit frame) => {
    map_view.draw(edit frame, outing.walk)

    // A town's top row is all roofs, so a sign there hides nothing that matters.
    sign: List<Run> = [colored(" {commentary.town_and_par(outing.town_number)} ", white)]
    frame.put_row(0, 0, sign + remarks)
  })

  ui.label(outing.news(), style: marigold.on(backdrop), align: :center)
  ui.label(commentary.coming(outing.walk), align: :center)
  ui.row(gap: 2, padding: (1, 0), () => {
    (columns, rows) = Cut.small.size()
    ui.canvas(width: :fixed(columns), height: :fixed(rows), (edit frame) => {
      shirt_view.draw(edit frame, outing.walk.shirt, :small, part => {
        short_label(outing.walk.shirt.at(part), forecast.bound_for(outing.walk, part))
      })
    })

    ui.column(width: :fill, () => {
      friend_list(outing.walk)
      if outing.is_paused { ui.label("Paused", style: banner, align: :center) }
    })
  })
}

// With more than three digits, one patch's label would be written over the next one's.
fn short_total(total: Int) -> Text {
  if total < 1000 { "{total}" } else { "≥1k" }
}

expect short_total(999) == "999" and short_total(1000) == "≥1k"

// The keeper's initial and strength, as in A7, and then what's about to land there, as in +5.
fn short_label(patch: Patch, coming: [Puff]) -> List<Run> {
  text = match patch.keeper() {
    some(friend) => "{friend.initial()}{short_total(patch.strength(friend))}"
    none => if patch.coats.is_empty() { "" } else { "mix" }
  }

  var runs: List<Run> = [Run { text, style: shirt_view.label_style(patch) }]
  for puff in coming {
    runs.push(
      colored(
        if puff.load is :water { "≈" } else { "+{puff.strength}" },
        palette.of_load(puff.load),
      )
    )
  }

  runs
}

fn friend_list(walk: Walk) {
  at_risk = forecast.at_risk(walk)
  ui.column(
    () => for friend in Friend.all {
      kept = walk.shirt.parts_kept_by(friend).size
      standing = if at_risk.has(friend) {
        colored("! at risk", marigold)
      } else if kept > 0 {
        colored("✓ {kept.with_noun("patch", "patches")}", white)
      } else if Part.all.any(part => walk.shirt.at(part).strength(friend) > 0) {
        colored("✗ covered", white)
      } else {
        colored("  not yet", gray)
      }

      ui.styled_text(
        [colored("██ {friend.title.pad_end(6)}", palette.of_friend(friend)), standing],
        wraps: false,
      )
    }
  )
}
