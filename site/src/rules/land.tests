test "each cover has its own name, chill and soil" {
  expect Cover.all.map(cover => (cover.label, Int(cover.chill), Int(cover.soil))) == [
    ("Long grass", 7, 1),
    ("Heath", 5, 1),
    ("Mown grass", 3, 2),
    ("Plowed earth", 2, 2),
    ("Woodland", 1, 0),
    ("Farmyard", 1, 0),
    ("Water", 0, 0),
  ]
}

test "on any ground, a hedge is 2 m high and makes no cold air" (ground: Height) {
  cover = Cover.all[each(0..Cover.all.size)]
  (bare, hedged) = (Plot { ground, cover }, Plot { ground, cover, has_hedge: true })
  expect bare.floor() == ground and bare.chill() == cover.chill
  expect hedged.floor() == ground + 200_000 and hedged.chill() == 0
}

test "grading eases a cliff into steps of 1.5 m, and leaves what's on it" {
  cliff: Land = List.filled_by(cell_count, cell => Plot {
    ground: if cell % columns < 10 { 4 * meter } else { 0 },
    cover: if cell == 10 { :heath } else { :meadow },
    has_hedge: cell == 11,
  })

  land = graded(cliff)
  expect land[9..14].map(plot => plot.ground / centimeter) == [400, 250, 100, 0, 0]
  expect land[10].cover == :heath and land[11].has_hedge
}
