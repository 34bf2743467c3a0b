expect Span.read("2d") == Span { hours: 48 }
expect Span.read("0") == Span { hours: 0 }
expect Span.read(each("", "6", "h", "-1h", "1.5d", "366d", "8761h", "999999999999999999d")) is none
expect Stays.read(each("", "0h", "3d-1d", "1d-", "1d:0", "1d:x", "1d,", "1d-2d-3d")) is none

test "stays print as they were written" {
  text = each("5h", "2d-6d", "1d-3d:60,3d-10d:40", "1h:1,365d:2")
  stays = Stays.read(text) else panic("refused")
  expect "{stays}" == text
}

test "stays are drawn from their bands, by their shares" {
  stays = Stays.read("1d:1,2h-4h:3") else panic("refused")
  expect stays.longest_hours() == 24 and stays.mean_hours() == 8
  var rng = random.new(1), counts = Map<Int, Int>()
  for _ in 0..8000 { counts.increment(stays.draw_hours(edit rng)) }
  expect counts.keys().sorted() == [2, 3, 4, 24]
  expect counts.all((_, count) => 1850 < count < 2150)
}
