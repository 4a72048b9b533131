test "a flood of details leaves room for events, until they fill the backlog too" {
  mebibyte = "x".repeat((1 << 20) - 1)
  var backlog = Backlog.new()
  for _ in 0..20 { backlog.add(:detail, mebibyte) }
  expect backlog.kept == 8 and backlog.dropped == 12

  backlog.add(:event, "alert")
  expect backlog.text.ends_with("x\nalert\n")

  for _ in 0..20 { backlog.add(:event, mebibyte) }
  expect backlog.kept == 16 and backlog.dropped == 25
}
