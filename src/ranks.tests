fn matches_sorting(samples: [u16], picks: [u16; 3]) -> Bool {
  var places: [Size; 3] = [0; 3]
  for at, pick in picks { places[at] = Int(pick) * samples.size / 65_536 }
  sorted = samples.sorted()
  at_places(samples, places).list() == places.map(place => sorted[place])
}

test "it matches sorting, with or without ties" (
  first: u16,
  rest: List<u16>,
  copies: u8,
  picks: [u16; 3],
) {
  expect matches_sorting(List.filled(1 + Int(copies), first) + rest, picks)
}

test "it counts more samples than a lane can" {
  expect matches_sorting(List.filled_by(70_000, at => u16(at / 1000)), [0, 32_768, 65_535])
}
