import json
import test_tabs { wait }
import ../browsing { lesson_shown, open_paused, open_saved_game }
import ../rules/farm { Farm }
import ../rules/helpers { terrace }

with test_tabs

test "after a harvest the lesson is to spread, and from five fields on it tells of the next house" {
  set_time_limit(20m)
  (tiers, grams, lesson) = each(
    (4, 99_999, "Now spread across the hill. Tap a bank with a notch to feed the field below it."),
    (5, 99_999, "Another villager will settle here at 100 kg."),
    (5, 100_000, "Another villager will settle here at 250 kg."),
    (5, 2_500_000, "All 8 houses are built."),
  )

  var farm = Farm()
  for tier in [4, 5, 6, 7, 3][..tiers] { _ = terrace(edit farm, tier) }
  saved = json.encode(farm.snapshot())
  tab = open_saved_game(saved.replace(`"harvested_grams":0`, "\"harvested_grams\":{grams}"))
  wait(300ms)
  expect lesson_shown(tab) == lesson
}

test "a storm's warning takes the lesson's place from second 240" {
  set_time_limit(20m)
  expect lesson_shown(open_paused(Farm(start_second: 240)))
    == "A storm is coming. More notches will keep a full field from bursting its bank."
}

test "the lesson shows just before the warning, and as soon as the rain stops" {
  set_time_limit(20m)
  tab = open_paused(Farm(start_second: each(239, 282)))
  expect lesson_shown(tab).starts_with("Drag the hoe across the stream")
}
