// What the screen shows, and what each key does.
import extra/term_ui as ui
import extra/tui { Key, Run }
import ./app { App }
import ./body { Part }
import ./clouds { Puff }
import ./commentary
import ./flat_view
import ./forecast
import ./friends { Friend }
import ./list_view
import ./map_view
import ./outing { Outing }
import ./palette { backdrop, colored, gray, marigold, white }
import ./patch { Patch }
import ./shirt_view { Cut }
import ./towns { TownNumber }
import ./walk { Move, Walk }

const min_columns = 80
const min_rows = 24

// How long the clouds wait for a player who does nothing.
const idle_beat = 600ms

const banner = backdrop.on(marigold, bold: true)
const watching_mark = Run { text: " Watching ", style: banner }

const move_keys: List<(Key, Move)> = [
  (:up, :step(:north)),
  (:right, :step(:east)),
  (:down, :step(:south)),
  (:left, :step(:west)),
  (:char('z'), :turn_left),
  (:char('x'), :turn_right),
  (:char('c'), :duck_or_stand),
  (:char(' '), :wait),
]

// Letters work in either case, so that Caps Lock makes no difference.
fn is_pressed(key: Key) -> Bool {
  ui.is_pressed(key) or (key is :char(letter) and ui.is_pressed(:char(letter.upper_ascii())))
}

pub fn show(edit app: App, bests_file: Path?) {
  ui.column(height: :fill, style: white.on(backdrop), () => ui.with_size((columns, rows) => {
    if columns < min_columns or rows < min_rows {
      return ui.text("Make the terminal at least {min_columns} by {min_rows} to play, or press q.")
    }

    margins = ((columns - min_columns) / 2, (rows - min_rows) / 2)
    ui.column(height: :fill, padding: margins, () => match app.activity {
      :playing => match app.own.screen {
        :welcome => welcome(edit app)
        :street => street(edit app, bests_file)
        :flat_shirt => flat_shirt(edit app)
      }
      :choosing(picked) => town_list(edit app, picked)
      :watching(_) => watch(edit app)
    })
  }))

  if is_pressed(:char('q')) { ui.quit() }
}

const story = "It's Holi, and eight friends are waiting between you and Grandmother's house. "
  + "Arrive with each one's color the strongest on at least one patch of your white shirt."

const lessons = [
  ("arrows", "Step, without turning. Clouds are strongest near the thrower."),
  ("z  x", "Turn left or right. Powder lands on the side that faces it."),
  ("c", "Duck or stand. Ducking hides your hem and lowers the rest."),
  ("oo", "Behind a cart, only your top is open. Duck there to hide."),
  ("≈≈", "Water makes the colors of neighboring patches run together."),
  ("A6+4", "Asha leads on this patch with 6, and a 4 is about to land."),
  ("p", "Pause. You can play on, and the clouds move only when you do."),
  ("u", "Undo. Take back a move, as often as you like, until you arrive."),
]

fn welcome(edit app: App) {
  garland = Friend.all.map(friend => colored("░▒▓██▓▒░", palette.of_friend(friend)))
  ui.column(gap: 1, padding: (4, 1), () => {
    ui.styled_text(garland, align: :center)
    ui.label("A  S H I R T  F O R  H O L I", style: white.on(backdrop, bold: true), align: :center)
    ui.styled_text(garland.reversed(), align: :center)
    ui.text(story)
    ui.column(
      () => for (sign, lesson) in lessons {
        ui.styled_text([colored(sign.pad_end(8), marigold), colored(lesson, white)])
      }
    )
  })

  ui.spacer()
  key_line("enter set out  t towns  q quit")
  if is_pressed(:char('t')) { app.open_list() }
  if is_pressed(:enter) or is_pressed(:char(' ')) { app.own.screen = :street }
}

// The remarks go on the end of the town's sign.
fn draw_street(outing: Outing, remarks: [Run]) {
  district = outing.walk.town.district_at(outing.walk.spot)
  ui.row(padding: (1, 0), () => {
    ui.styled_text(
      [colored("{district.title}  ", marigold), colored(district.tip, white)],
      wraps: false,
    )
    ui.spacer()
    ui.label("beat {outing.walk.beat}", style: gray.on(backdrop))
  })

  ui.canvas(height: :fixed(outing.walk.town.rows.size), (edit frame) => {
    map_view.draw(edit frame, outing.walk)

    // A town's top row is all roofs, so a sign there hides nothing that matters.
    sign: List<Run> = [colored(" {commentary.town_and_par(outing.town_number)} ", white)]
    frame.put_row(0, 0, sign + remarks)
  })

  ui.label(outing.news(), style: marigold.on(backdrop), align: :center)
  ui.label(commentary.coming(outing.walk), align: :center)
  ui.row(gap: 2, padding: (1, 0), () => {
    (columns, rows) = Cut.small.size()
    ui.canvas(width: :fixed(columns), height: :fixed(rows), (edit frame) => {
      shirt_view.draw(edit frame, outing.walk.shirt, :small, part => {
        short_label(outing.walk.shirt.at(part), forecast.bound_for(outing.walk, part))
      })
    })

    ui.column(width: :fill, () => {
      friend_list(outing.walk)
      if outing.is_step_by_step { ui.label("Paused", style: banner, align: :center) }
    })
  })
}

fn street(edit app: App, bests_file: Path?) {
  draw_street(app.own, [])
  ui.spacer()
  key_line(
    "arrows step  z x turn  c duck  space wait  u undo  {pause_key(app.own)}  tab shirt  q quit"
  )

  for (key, move) in move_keys {
    if is_pressed(key) { app.play(move, bests_file) }
  }

  if is_pressed(:char('u')) { app.own.take_back() }
  take_tab_and_pause(edit app.own)
  if is_beat_due(app.own) { app.play(:wait, bests_file) }
}

fn pause_key(outing: Outing) -> Str {
  if outing.is_step_by_step { "p unpause" } else { "p pause" }
}

fn take_tab_and_pause(edit outing: Outing) {
  if is_pressed(:tab) { outing.lay_shirt_flat() }
  if is_pressed(:char('p')) { outing.is_step_by_step = not outing.is_step_by_step }
}

// The timer is named after the beat, so every move starts it again.
fn is_beat_due(outing: Outing) -> Bool {
  not outing.is_step_by_step and ui.after("beat {outing.walk.beat}", idle_beat)
}

fn flat_shirt(edit app: App) {
  // Only starting over changes the walk, or the shirt that's part of it, or else taking back a move
  // before arriving.
  claim if App.start_walk never called
      and (Outing.take_back never called or (old app.own.walk).has_arrived()) {
    identical(app.own.walk, old app.own.walk)
  }

  claim identical(app.bests, old app.bests)
  claim never uses files

  flat_view.show(app.own, best_remark(app))
  ui.spacer()
  undo_key = if app.own.walk.has_arrived() { "" } else { "  u undo" }
  key_line(
    "{flat_shirt_keys(app.own)}{undo_key}  r restart  t towns  w watch  q quit",
    is_unsaved: app.own.walk.has_arrived() and app.file_state is not :fine,
  )

  take_flat_shirt_keys(edit app.own)
  if is_pressed(:char('u')) { app.own.take_back() }
  if is_pressed(:char('r')) { app.start_walk(app.own.town_number) }
  if is_pressed(:char('w')) { app.watch() }
  if is_pressed(:char('t')) { app.open_list() }
}

fn flat_shirt_keys(outing: Outing) -> Text {
  "arrows pick  z x page" + if outing.walk.has_arrived() { "" } else { "  tab walk on" }
}

fn take_flat_shirt_keys(edit outing: Outing) {
  for (key, move) in move_keys {
    if move is :step(direction) and is_pressed(key) { outing.select_toward(direction) }
  }

  if is_pressed(:char('z')) { outing.go_to_page(outing.pages_back + 1) }
  if is_pressed(:char('x')) { outing.go_to_page(outing.pages_back - 1) }
  if not outing.walk.has_arrived() and is_pressed(:tab) { outing.screen = :street }
}

// What the ending says of the town's best.
fn best_remark(app: App) -> Run? {
  if not app.own.walk.has_arrived() { return none }
  town = app.own.town_number
  best = commentary.score_in(town, try app.bests.of_town(town))
  if app.is_new_best {
    Run { text: "New best! {best}", style: banner }
  } else {
    colored("Best: {best}", white)
  }
}

fn watch(edit app: App) {
  claim identical(app, App { ..old app, activity: app.activity })
  claim never uses files

  if edit app.activity is :watching(outing) {
    if outing.screen is :flat_shirt {
      watched_shirt(edit outing)
    } else {
      watched_street(edit outing)
    }
  }

  if is_pressed(:char('w')) { app.activity = :playing }
}

fn watched_street(edit outing: Outing) {
  move = outing.par_move() else panic("a par walk's last move arrives, and lays the shirt flat")
  next = colored(" Next: {commentary.move_name(move, outing.walk.pose)} ", white)
  draw_street(outing, [watching_mark, next])
  ui.spacer()
  key_line("space next move  {pause_key(outing)}  tab shirt  w stop watching  q quit")

  take_tab_and_pause(edit outing)
  if is_pressed(:char(' ')) or is_beat_due(outing) { outing.play(move) }
}

fn watched_shirt(edit outing: Outing) {
  flat_view.show(outing, watching_mark)
  ui.spacer()
  key_line("{flat_shirt_keys(outing)}  w stop watching  q quit")
  take_flat_shirt_keys(edit outing)
}

fn town_list(edit app: App, picked: TownNumber) {
  claim if App.start_walk never called { identical(app.own, old app.own) }
  claim identical(app.bests, old app.bests)
  claim never uses files

  list_view.show(picked, app.bests)
  ui.spacer()
  key_line("arrows pick  enter set out  t back  q quit", is_unsaved: app.file_state is not :fine)

  for (key, move) in move_keys {
    if move is :step(direction) and is_pressed(key) {
      app.activity = :choosing(list_view.beside(picked, direction) else picked)
    }
  }

  if is_pressed(:enter) { app.start_walk(picked) }
  if is_pressed(:char('t')) { app.activity = :playing }
}

// With more than three digits, one patch's label would be written over the next one's.
fn short_total(total: Int) -> Text {
  if total < 1000 { "{total}" } else { "≥1k" }
}

expect short_total(999) == "999" and short_total(1000) == "≥1k"

// The keeper's initial and strength, as in A7, and then what's about to land there, as in +5.
fn short_label(patch: Patch, coming: [Puff]) -> List<Run> {
  text = match patch.keeper() {
    some(friend) => "{friend.initial()}{short_total(patch.strength(friend))}"
    none => if patch.coats.is_empty() { "" } else { "mix" }
  }

  var runs: List<Run> = [Run { text, style: shirt_view.label_style(patch) }]
  for puff in coming {
    runs.push(
      colored(
        if puff.load is :water { "≈" } else { "+{puff.strength}" },
        palette.of_load(puff.load),
      )
    )
  }

  runs
}

fn friend_list(walk: Walk) {
  at_risk = forecast.at_risk(walk)
  ui.column(
    () => for friend in Friend.all {
      kept = walk.shirt.parts_kept_by(friend).size
      standing = if at_risk.has(friend) {
        colored("! at risk", marigold)
      } else if kept > 0 {
        colored("✓ {kept.with_noun("patch", "patches")}", white)
      } else if Part.all.any(part => walk.shirt.at(part).strength(friend) > 0) {
        colored("✗ covered", white)
      } else {
        colored("  not yet", gray)
      }

      ui.styled_text(
        [colored("██ {friend.title.pad_end(6)}", palette.of_friend(friend)), standing],
        wraps: false,
      )
    }
  )
}

// The warning about bests shares this row, since the flat shirt may need all the others.
fn key_line(keys: Str, is_unsaved: Bool = false) {
  warning = if is_unsaved { "Bests not saved  " } else { "" }
  ui.styled_text([colored(warning, marigold), colored(keys, gray)], wraps: false, align: :center)
}
