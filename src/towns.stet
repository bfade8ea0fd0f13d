// The forty towns.
import ./hometown { hometown }
import ./layout
import ./town { Town }

pub const town_count = 40

pub type TownNumber = Int where 1 <= it <= town_count

pub fn numbered(number: TownNumber) -> Town {
  if number == 1 { hometown } else { layout.lay_out(number) }
}
