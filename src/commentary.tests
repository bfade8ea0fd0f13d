import ./body { Approach }
import ./hometown { hometown }
import ./test_helpers/routes { walked }

fn last_news(route: Str) -> Text? {
  news(walked(hometown, route[..route.size - 1]), walked(hometown, route))
}

test "the forecast follows your pose" {
  expect coming(walked(hometown, "")) == "Nothing reaches you here."
  expect coming(walked(hometown, ">>>>")) == "In 7 beats: Asha's pink on your whole left side."
  expect coming(walked(hometown, ">>>>zc")) == "In 5 beats: Asha's pink on your chest and belly."
  expect coming(walked(hometown, ">>>>>>>>>>>>>>>^>>c"))
    == "In 4 beats: Bilal's green, missing you."
}

test "the news tells of a friend gained, another coat and a friend lost" {
  expect last_news(">>>") is none
  expect last_news(">>>>") == "Holi hai! Asha's pink on your whole left side."
  expect last_news(">>>>x......") == "Last: Asha's pink on your whole back."
  expect last_news(">>>>>>>>>>>xx>>v") == "Oh no! There's no patch left for Asha."
}

test "the news goes by the pose that a move ends in, and tells of a cloud that you walk through" {
  expect last_news(">>>>......x") == "Last: Asha's pink on your whole back."
  expect last_news(">>>>......^") == "Last: Asha's pink on your whole left side."
}

test "of clouds that come together, those that land are named" {
  high = Approach { heading: :west, throw: :high }
  puffs = [
    Puff { load: :powder(:esha), approach: high, strength: 5 },
    Puff { load: :water, approach: Approach { ..high, throw: :lobbed }, strength: 5 },
  ]
  expect describe(puffs, Pose { facing: :east }) == "Esha's orange + Water"
  expect describe(puffs, Pose { facing: :east, is_ducking: true }) == "Esha's orange on your chest"
}

test "c is named for what it will do" {
  expect move_name(:duck_or_stand, Pose { facing: :east }) == "duck (c)"
  expect move_name(:duck_or_stand, Pose { facing: :east, is_ducking: true }) == "stand up (c)"
}
