test "opening a limit and saving it changes nothing" (rule: Rule, most: DayCount, since: Day) {
  limit = Limit { id: 7, name: "Visa", area: ["IT", "FR"], rule, most, since }
  expect LimitDraft.of(limit).finish() == limit
}

test "a number that can't be meant is refused" {
  typed = each("-1", "1.5", "ten", "99999")
  draft = LimitDraft { chosen: ["IT"], most: "90", amount: "180" }
  expect draft.finish().most == 90
  expect LimitDraft { ..draft, most: typed }.finish() fails Mistake { .. }
  expect LimitDraft { ..draft, amount: typed }.finish() fails Mistake { .. }
}
