import ../rules/court { Courtier }

test "the times in the hints are those of the routines" {
  expect [4, 5, 7, 8, 9, 12].map(turn => Courtier.maid.room_at(turn).name)
    == ["kitchen", "back_stairs", "antechamber", "study", "throne_room", "study"]
  expect [3, 4, 6, 7].map(turn => Courtier.page.room_at(turn) == :stables)
    == [false, true, true, false]
}
