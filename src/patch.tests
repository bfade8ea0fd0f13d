fn patch_of(handfuls: [(Friend, Amount)]) -> Patch {
  var patch = Patch.new()
  for (giver, amount) in handfuls { patch.receive(Coat { giver, amount, source: :powder }) }
  patch
}

test "a white patch is nobody's" { expect Patch.new().keeper() is none }

test "the strongest color keeps the patch, whether it came first or last" {
  expect patch_of([(:asha, 7), (:dev, 3)]).keeper() == :asha
  expect patch_of([(:asha, 3), (:dev, 7)]).keeper() == :dev
}

test "a friend's handfuls add up" {
  expect patch_of([(:asha, 4), (:dev, 7), (:asha, 4)]).keeper() == :asha
}

test "a tie for the lead is nobody's, and a tie behind it doesn't matter" {
  expect patch_of([(:asha, 5), (:dev, 5), (:hari, 1)]).keeper() is none
  expect patch_of([(:asha, 5), (:dev, 5), (:hari, 6)]).keeper() == :hari
}

test "colors are listed in the order that they came, repeats included" {
  patch = patch_of([(:dev, 1), (:asha, 9), (:dev, 2)])
  expect patch.coats.map(coat => coat.giver) == [:dev, :asha, :dev]
}

test "a white patch has no totals" { expect Patch.new().totals() == [] }

test "totals count powder and water, and come strongest first" {
  var patch = patch_of([(:asha, 4), (:hari, 7), (:dev, 1), (:asha, 2)])
  patch.receive(Coat { giver: :hari, amount: 3, source: :water })
  expect patch.totals().map(share => "{share.giver.title} {share.total}")
    == ["Hari 10", "Asha 6", "Dev 1"]
}

test "equal totals are in alphabetical order" {
  patch = patch_of(Friend.all.reversed().map(friend => (friend, Amount(5))))
  expect patch.totals().map(share => share.giver.title)
    == Friend.all.map(friend => friend.title).sorted()
}
