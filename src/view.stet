// Which screen is showing, and what each key does there. Each screen is drawn in its own file,
// apart from the line that names its keys.
import extra/term_ui as ui
import ./app { App }
import ./flat_view
import ./keyboard { is_pressed, pressed_arrow, pressed_move }
import ./list_view
import ./outing { Outing }
import ./palette { backdrop, colored, gray, marigold, white }
import ./remarks
import ./street_view
import ./towns { TownNumber }
import ./welcome_view

const min_columns = 80
const min_rows = 24

// How long the clouds wait for a player who does nothing.
const idle_beat = 600ms

pub fn show(edit app: App, bests_path: Path?) {
  ui.column(height: :fill, style: white.on(backdrop), () => ui.with_size((columns, rows) => {
    if columns < min_columns or rows < min_rows {
      return ui.text("Make the terminal at least {min_columns} by {min_rows} to play, or press q.")
    }

    margins = ((columns - min_columns) / 2, (rows - min_rows) / 2)
    ui.column(height: :fill, padding: margins, () => match app.activity {
      :playing => match app.own.screen {
        :welcome => welcome(edit app)
        :street => street(edit app, bests_path)
        :flat_shirt => flat_shirt(edit app)
      }
      :choosing(picked) => town_list(edit app, picked)
      :watching(_) => watch(edit app)
    })
  }))

  if is_pressed(:char('q')) { ui.quit() }
}

fn welcome(edit app: App) {
  welcome_view.show()
  key_line("enter set out  t towns  q quit")
  if is_pressed(:char('t')) { app.open_list() }
  if is_pressed(:enter) or is_pressed(:char(' ')) { app.own.screen = :street }
}

fn street(edit app: App, bests_path: Path?) {
  street_view.show(app.own, [])
  key_line(
    "arrows step  z x turn  c duck  space wait  u undo  {pause_key(app.own)}  tab shirt  q quit"
  )

  if pressed_move() is some(move) { app.play(move, bests_path) }
  if is_pressed(:char('u')) { app.own.take_back() }
  handle_tab_and_pause(edit app.own)
  if is_beat_due(app.own) { app.play(:wait, bests_path) }
}

fn pause_key(outing: Outing) -> Str {
  if outing.is_paused { "p unpause" } else { "p pause" }
}

fn handle_tab_and_pause(edit outing: Outing) {
  if is_pressed(:tab) { outing.lay_shirt_flat() }
  if is_pressed(:char('p')) { outing.is_paused = not outing.is_paused }
}

// The timer is named after the beat, so every move starts it again.
fn is_beat_due(outing: Outing) -> Bool {
  not outing.is_paused and ui.after("beat {outing.walk.beat}", idle_beat)
}

fn flat_shirt(edit app: App) {
  // Only starting over changes the walk, or the shirt that's part of it, or else taking back a move
  // before arriving.
  claim if App.start_walk never called
      and (Outing.take_back never called or (old app.own.walk).has_arrived()) {
    identical(app.own.walk, old app.own.walk)
  }

  claim identical(app.bests, old app.bests)
  claim never uses files

  flat_view.show(app.own, remarks.town_best(app))
  undo_key = if app.own.walk.has_arrived() { "" } else { "  u undo" }
  key_line(
    "{flat_shirt_keys(app.own)}{undo_key}  r restart  t towns  w watch  q quit",
    is_unsaved: app.own.walk.has_arrived() and app.file_state is not :fine,
  )

  handle_flat_shirt_keys(edit app.own)
  if is_pressed(:char('u')) { app.own.take_back() }
  if is_pressed(:char('r')) { app.start_walk(app.own.town_number) }
  if is_pressed(:char('w')) { app.watch() }
  if is_pressed(:char('t')) { app.open_list() }
}

fn flat_shirt_keys(outing: Outing) -> Text {
  "arrows pick  z x page" + if outing.walk.has_arrived() { "" } else { "  tab walk on" }
}

fn handle_flat_shirt_keys(edit outing: Outing) {
  if pressed_arrow() is some(direction) { outing.pick_toward(direction) }
  if is_pressed(:char('z')) { outing.go_to_page(outing.pages_back + 1) }
  if is_pressed(:char('x')) { outing.go_to_page(outing.pages_back - 1) }
  if not outing.walk.has_arrived() and is_pressed(:tab) { outing.screen = :street }
}

fn watch(edit app: App) {
  claim identical(app, App { ..old app, activity: app.activity })
  claim never uses files

  if edit app.activity is :watching(outing) {
    if outing.screen is :flat_shirt {
      watched_shirt(edit outing)
    } else {
      watched_street(edit outing)
    }
  }

  if is_pressed(:char('w')) { app.activity = :playing }
}

fn watched_street(edit outing: Outing) {
  move = outing.par_move() else panic("a par walk's last move arrives, and lays the shirt flat")
  street_view.show(outing, [remarks.watching, remarks.next_move(move, outing.walk.pose)])
  key_line("space next move  {pause_key(outing)}  tab shirt  w stop watching  q quit")

  handle_tab_and_pause(edit outing)
  if is_pressed(:char(' ')) or is_beat_due(outing) { outing.play(move) }
}

fn watched_shirt(edit outing: Outing) {
  flat_view.show(outing, remarks.watching)
  key_line("{flat_shirt_keys(outing)}  w stop watching  q quit")
  handle_flat_shirt_keys(edit outing)
}

fn town_list(edit app: App, picked: TownNumber) {
  claim if App.start_walk never called { identical(app.own, old app.own) }
  claim identical(app.bests, old app.bests)
  claim never uses files

  list_view.show(picked, app.bests)
  key_line("arrows pick  enter set out  t back  q quit", is_unsaved: app.file_state is not :fine)

  if pressed_arrow() is some(direction) {
    app.activity = :choosing(list_view.beside(picked, direction) else picked)
  }

  if is_pressed(:enter) { app.start_walk(picked) }
  if is_pressed(:char('t')) { app.activity = :playing }
}

// The bottom row. The warning about bests shares it, since the flat shirt may need all the others.
fn key_line(keys: Str, is_unsaved: Bool = false) {
  warning = if is_unsaved { "Bests not saved  " } else { "" }
  ui.spacer()
  ui.styled_text([colored(warning, marigold), colored(keys, gray)], wraps: false, align: :center)
}
