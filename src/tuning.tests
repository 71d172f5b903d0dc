import ./fixtures { matched_mirrors, mirror }

fn spacing(pair: Mirrors) -> Int { tune(pair, 256).spacing }

test "mirrors that don't overshoot are limited only by their color changes" {
  // It's a little under 384, because the beam's speed ripples during each point.
  expect 375 <= spacing(matched_mirrors(2000, 100)) < 384
}

test "points are closer for mirrors that ring more, are slower or don't match" {
  expect spacing(matched_mirrors(2000, 30)) < spacing(matched_mirrors(2000, 50))
  expect spacing(matched_mirrors(1000, 50)) < spacing(matched_mirrors(2000, 50))
  expect spacing(Mirrors { x: mirror(2000, 100), y: mirror(1000, 100) }) < 100
}

test "twice the tolerance allows twice the speed" {
  pair = matched_mirrors(2000, 30)
  expect tune(pair, 512).spacing / 2 == spacing(pair)
}

test "even the worst mirrors move on" {
  expect tune(Mirrors { x: mirror(150, 200), y: mirror(7500, 10) }, 16).spacing == 1
}
