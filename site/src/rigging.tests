fn sample() -> Rigging { Rigging([4, 2, 4, 7, 2, 3]) }

test "each cable is cut to fit its cars, and a loop counts twice" {
  expect sample().lengths == [4 + 5, 6 + 2 * 1, 2 * 4 + 6]
}

test "the even cable moves both cars equally far" {
  var rigging = sample()
  rigging.drive(:pearl, 2)
  expect rigging.floors == [6, 2, 4, 7, 2, 1]
}

test "a geared cable moves its fast car twice as far as its slow one" {
  var rigging = sample()
  rigging.drive(:rose, 2)
  expect rigging.floors == [4, 6, 4, 5, 2, 3]
  rigging.drive(:iris, -2)
  expect rigging.floors == [4, 6, 2, 5, 6, 3]
}

test "a drive is refused if either car would leave its shaft" {
  rigging = Rigging([4, 2, 4, 8, 2, 1])
  expect rigging.can_drive(:pearl, 1) and not rigging.can_drive(:pearl, 2)
  expect not rigging.can_drive(:rose, -1)
  expect rigging.can_drive(:iris, 1) and not rigging.can_drive(:iris, 2)
}

test "reconnected cars trade counterweights and speeds" {
  var rigging = sample()
  rigging.reconnect(0, 2)
  expect rigging.counterweight(0) == 4 and rigging.counterweight(2) == 5
  rigging.drive(:iris, -1)
  expect rigging.floors == [3, 2, 4, 7, 4, 3]
}

test "only two level cars of one wing can be reconnected" {
  expect sample().can_reconnect(2, 0)
  expect not sample().can_reconnect(0, 1)
  expect not sample().can_reconnect(1, 4)
  expect not sample().can_reconnect(0, 0)
}
