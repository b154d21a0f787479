fn kept_at(take rice: Rice, depth: Size, seconds: Int) -> Rice? {
  for _ in 0..2 * seconds { rice = try rice.aged(depth, true) }
  rice
}

test "shallow water, then deep, then none makes a perfect crop in a minute and a half" {
  crop = kept_at(Rice {}, 50 * mm, 25) else panic("it died as a seedling")
  grown = kept_at(crop, 150 * mm, 40) else panic("it died while growing")
  ripe = kept_at(grown, 0, 25) else panic("it died while ripening")
  expect not grown.is_ripe() and ripe.is_ripe()
  expect ripe.grams(0) == 720 and ripe.grams(10 * mm) == 1008
}

test "no one depth will ripen rice, or keep it alive" {
  expect kept_at(Rice {}, each(0..30) * 10 * mm, 300) is none
}
