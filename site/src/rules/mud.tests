fn after_an_hour(take mud: Mud, is_water: Bool = true) -> Mud {
  mud.react(is_water, 0)
  mud
}

test "egg rots to sulfide and a little food" {
  expect after_an_hour(Mud { egg: 40_960 }) == Mud { egg: 40_880, sulfide: 80, food: 20 }
}

test "paper, nails and tablets dissolve" {
  expect after_an_hour(Mud { paper: 40_960, nail: 40_960, tablet: 40_960 })
    == Mud { paper: 40_940, food: 20, nail: 40_900, iron: 60, tablet: 40_910, oxygen: 50 }
}

test "oxygen burns sulfide to sulfate" {
  expect after_an_hour(Mud { sulfide: 4096, oxygen: 5000 })
    == Mud { sulfide: 4036, sulfate: 60, oxygen: 4970 }
}

test "only spare iron locks sulfide away" {
  expect after_an_hour(Mud { sulfide: 4096, iron: usual_iron }).iron_sulfide == 0
  expect after_an_hour(Mud { sulfide: 4096, iron: 9000 })
    == Mud { sulfide: 3796, iron_sulfide: 300, iron: 8700 }
}

test "mud uses up oxygen, and water doesn't" {
  expect after_an_hour(Mud { oxygen: 4096 }, is_water: false).oxygen == 4066
  expect after_an_hour(Mud { oxygen: 4096, food: 1000 }, is_water: false).oxygen == 3966
  expect after_an_hour(Mud { oxygen: 4096 }, is_water: true).oxygen == 4096
}
