// The colors that the screen uses.
import random
import extra/tui { Color, Run, Style }
import ./friends { Friend }
import ./town { Load }

pub data Rgb { red: u8, green: u8, blue: u8 }

pub fn Rgb.new(red: u8, green: u8, blue: u8) -> Rgb { Rgb { red, green, blue } }

pub type Percent = Int where 0 <= it <= 100

fn blend(from: Int, to: Int, share: Percent) -> u8 { u8((from * (100 - share) + to * share) / 100) }

pub fn Rgb.mix(self, other: Rgb, share: Percent) -> Rgb {
  Rgb(
    blend(@red, other.red, share),
    blend(@green, other.green, share),
    blend(@blue, other.blue, share),
  )
}

pub fn Rgb.color(self) -> Color { :rgb(@red, @green, @blue) }

pub fn Rgb.on(self, background: Rgb, bold: Bool = false) -> Style {
  Style { color: @color(), background: background.color(), bold }
}

pub const backdrop = Rgb(24, 20, 26)
pub const white = Rgb(250, 247, 240)
pub const gray = Rgb(165, 158, 160)
pub const marigold = Rgb(255, 190, 70)

// Darker than any cloth and brighter than the backdrop, so that it shows against both.
pub const plum = Rgb(140, 0, 140)

pub const banner = backdrop.on(marigold, bold: true)

pub fn colored(text: Str, color: Rgb) -> Run { Run { text, style: color.on(backdrop) } }

pub table of_friend(friend: Friend) -> Rgb {
  :asha  => Rgb(255, 105, 190)
  :bilal => Rgb(90, 200, 60)
  :charu => Rgb(255, 222, 30)
  :dev   => Rgb(70, 125, 255)
  :esha  => Rgb(255, 140, 25)
  :farid => Rgb(175, 95, 245)
  :gauri => Rgb(240, 55, 55)
  :hari  => Rgb(10, 195, 175)
}

pub fn of_load(load: Load) -> Rgb {
  match load {
    :powder(friend) => of_friend(friend)
    :water => Rgb(175, 225, 255)
  }
}

// A number below `limit` that looks random, but is always the same for one position, so that
// textures hold still from frame to frame.
pub fn grain(x: Int, y: Int, limit: Int) -> Int {
  require limit >= 1

  var rng = random.stream(x, y)
  rng.below(limit)
}
