// Reads the parts of a screen back from its text, at 80 by 24.
import ../shirt_view { Cut }

// On every screen.
pub const key_row = 23

// In the street.
const small_shirt_row = 14
const first_friend_row = 14

// On the flat shirt. The shirt moves up a row when the text below it needs the room.
const headline_row = 0
const verdict_row = 1
pub const large_shirt_row = 3
pub const large_shirt_height = 15

// On the list of towns.
const first_town_row = 4

pub fn key_line_in(screen: Str) -> Text { screen.lines()[key_row].trim() }

pub fn headline_in(screen: Str) -> Text { screen.lines()[headline_row].trim() }

pub fn verdict_in(screen: Str) -> Text { screen.lines()[verdict_row].trim() }

// The rows that a shirt's labels are on, counted from its top.
pub const small_label_rows = [1, 4, 7]
const large_label_rows = [2, 7, 12]

// Reads a row of the shirt's labels: the front view from left to right, and then the back view.
pub fn labels_in(line: Str, cut: Cut) -> Text {
  cloth = line.char_list().first_items(cut.size().0 + 1)
  cloth
    .map(glyph => if glyph is '▀' | '▄' { " " } else { "{glyph}" })
    .join("")
    .words()
    .list()
    .join(" ")
}

pub fn small_labels(screen: Str) -> List<Text> {
  small_label_rows.map(row => labels_in(screen.lines()[small_shirt_row + row], :small))
}

pub fn large_labels(screen: Str) -> List<Text> {
  large_label_rows.map(row => labels_in(screen.lines()[large_shirt_row + row], :large))
}

// The rows of the flat shirt itself, without the words above and below it.
pub fn cloth_of(screen: Str) -> Text {
  screen.lines()[large_shirt_row..][..large_shirt_height].join("\n")
}

pub fn friends_in(screen: Str) -> List<Text> {
  screen.lines()[first_friend_row..][..8].map(line => Text(line.cut_text("██ ").1?.trim() else ""))
}

// Reads the page that the flat shirt lists, however its rows are broken.
pub fn entries_in(screen: Str) -> List<Text> {
  rows = screen.lines()[..key_row].join(" ").words().list().join(" ")
  list = rows.cut_text("Your ").1?.cut_text(": ").1 else panic("no patch is listed")
  list.split_text(" → ").map(entry => Text(entry))
}

// Reads the totals that the flat shirt shows, or none if it shows none.
pub fn totals_in(screen: Str) -> Text? {
  rest = try screen.cut_text("Totals: ").1
  rest.cut_text("Your ").0.words().list().join(" ")
}

// Reads the list of towns a column at a time.
pub fn towns_in(screen: Str) -> List<Text> {
  List.filled_by(40, index => {
    row = screen.lines()[first_town_row + index % 10].pad_end(80).char_list()
    cell = row[index / 10 * 20..][..20].map(glyph => "{glyph}").join("")
    cell.replace("[", "").replace("]", "").words().list().join(" ")
  })
}

// A run of equal entries, to compare with those on a page.
pub fn times(count: Size, entry: Str) -> List<Text> { List.filled(count, Text(entry)) }
