test "a list has six different patterns, with dearer ones from round 4" (deal: u32) {
  opening = each(Pattern.rising, Pattern.falling, Pattern.leaps, Pattern.held)
  listed = draw_up(deal, [opening])
  expect listed[0] == opening and listed.size == 6 and Set.of(listed).size == 6
  expect listed.map(it => it.points > 10) == [false, false, false, true, true, true]
}

test "lists vary, and every pattern turns up in every round that it may" {
  lists = List.filled_by(300, deal => draw_up(deal, [Pattern.all[deal % 3]]))
  expect Set.of(lists).size > 250
  for round in 1..6 {
    expect Set.of(lists.map(it => it[round])).size == if round < 3 { 6 } else { 5 }
  }
}

// So a game keeps its list if an older version of the page drops it from the save.
test "a game that has followed its list so far is given the same one" (deal: u32) {
  listed = draw_up(deal, [:rising])
  expect draw_up(deal, listed[..each(1..=6)]) == listed
}

test "the rounds that are left repeat nothing that's been asked for" (deal: u32) {
  asked: List<Pattern> = [:rising, :leaps, :echoes, :arches, :chords]
  listed = draw_up(deal, asked)
  expect listed[..5] == asked and listed[5] is :ladders | :cascades | :unison
  expect draw_up(deal, [:arches, :chords, :ladders, :cascades, :unison])[5].points == 10
}
