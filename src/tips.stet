// Words the tip for a stretch, from the people who stand in it.
import ./body { Throw }
import ./templates { Topic }
import ./town { Thrower }

table verb(throw: Throw) -> Str {
  :full   => "throws neck to hem"
  :high   => "throws high"
  :low    => "throws low"
  :lobbed => "lobs at your top"
}

pub fn tip(topic: Topic, people: [Thrower]) -> Text {
  names =
    people.filter_map(each => if each.load is :powder(friend) { some(friend.title) } else { none })
  match topic {
    :way => "Head east, and catch all eight friends."
    :door => "No one else stands between you and the door."
    :last_friend => "{names[0]} is the last friend before the door."
    :throw => "{names[0]} {verb(people[0].throw)}, every {people[0].period} beats."
    :shelter => "Duck behind a cart to hide from {names[0]}."
    :same_way => "{names[0]} and {names[1]} throw the same way."
    :opposite => "{names[0]} and {names[1]} throw opposite ways."
    :headings =>
      "{names[0]} throws {people[0].heading.name}, and {names[1]} throws {people[1].heading.name}."
    :jet => "There's no avoiding this jet. Pick a side."
    :overhead => "Duck, and the water goes over your head."
    :bursts => "Water comes every {people[0].period} beats. You can stay dry."
  }
}
