test "a proposal is refused if it drops, adds or misplaces a site, or overloads a satellite" {
  budget = Budget {
    demands: List.filled(3, Demand { kbps: 10, choices: [0, 1, 2] }),
    spare_kbps: [10, 10, 19, 10],
  }

  layout: List<Int?> = [0, 1, none]
  expect budget.may_replace([2, 0, none], layout, 3)

  wrong: List<List<Int?>> = [[2], [2, none, none], [0, 1, 2], [0, 3, none], [2, 2, none]]
  for proposal in wrong { expect not budget.may_replace(proposal, layout, 3) }
}
