test "more friends is better, and then fewer beats, and a tie isn't a new best" {
  (friends, beats, is_new) =
    each((5, 999, true), (4, 89, true), (4, 90, false), (4, 91, false), (3, 60, false))
  (first, second) = (Score { friends: 4, beats: 90 }, Score { friends, beats })
  var bests = Bests.new()
  expect bests.record(7, first) and bests.record(7, second) == is_new
  expect bests.of_town(7) == if is_new { second } else { first }
  expect bests.of_town(8) is none
}

test "a first result is a best, even with no friends" {
  var bests = Bests.new()
  expect bests.record(40, Score { friends: 0, beats: 500 })
}

test "a star takes all eight, in par or fewer" {
  (friends, beats, has_star) = each((8, 93, true), (8, 94, true), (8, 95, false), (7, 90, false))
  expect Score { friends, beats }.earns_star(94) == has_star
}
