// The welcome screen: the title, the story and how to play.
import extra/term_ui as ui
import ./friends { Friend }
import ./palette { backdrop, colored, marigold, white }

const story = "It's Holi, and eight friends are waiting between you and Grandmother's house. "
  + "Arrive with each one's color the strongest on at least one patch of your white shirt."

const lessons = [
  ("arrows", "Step, without turning. Clouds are strongest near the thrower."),
  ("z  x", "Turn left or right. Powder lands on the side that faces it."),
  ("c", "Duck or stand. Ducking hides your hem and lowers the rest."),
  ("oo", "Behind a cart, only your top is open. Duck there to hide."),
  ("≈≈", "Water makes the colors of neighboring patches run together."),
  ("A6+4", "Asha leads on this patch with 6, and a 4 is about to land."),
  ("p", "Pause. You can play on, and the clouds move only when you do."),
  ("u", "Undo. Take back a move, as often as you like, until you arrive."),
]

pub fn show() {
  garland = Friend.all.map(friend => colored("░▒▓██▓▒░", palette.of_friend(friend)))
  ui.column(gap: 1, padding: (4, 1), () => {
    ui.styled_text(garland, align: :center)
    ui.label("A  S H I R T  F O R  H O L I", style: white.on(backdrop, bold: true), align: :center)
    ui.styled_text(garland.reversed(), align: :center)
    ui.text(story)
    ui.column(
      () => for (sign, lesson) in lessons {
        ui.styled_text([colored(sign.pad_end(8), marigold), colored(lesson, white)])
      }
    )
  })
}
