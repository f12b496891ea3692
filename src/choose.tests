// A folder with two subfolders.
fn family(whole: Int, left: Int, right: Int) -> List<Offer> {
  [Offer { end: 3, saving: whole }, Offer { end: 2, saving: left }, Offer { end: 3, saving: right }]
}

test "a branch is sent whole, divided or left, whichever saves most" {
  expect choose(family(10, 4, 5)).picks == [0]
  expect choose(family(8, 4, 5)).picks == [1, 2]
  expect choose(family(-1, -4, 5)).picks == [2]
  expect choose(family(0, 0, -5)).picks.is_empty()
}

test "a tie goes to the whole branch" { expect choose(family(9, 4, 5)).picks == [0] }

test "each branch's saving is that of the picks within it" {
  choice = choose(family(8, 4, 5))
  expect choice.saving_within(0, 3) == 9
  expect choice.saving_within(1, 2) == 4
  expect choose(family(-1, -4, 5)).saving_within(1, 2) == 0
}
