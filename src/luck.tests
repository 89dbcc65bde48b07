expect Yardstick.of([5000, 7000]).luck([100, 9000]) == 3.0
expect Yardstick.of([1100, 1300]).score_with(3.0) == 1800
expect Yardstick.of([0, 0]).luck([1500]) == 7.5

test "a shuffle's own luck gives its score back, so a tie with it loses" (
  others: List<u16>,
  score: u16,
) {
  yardstick = Yardstick.of(others.map(other => Score(other)) + [0])
  expect yardstick.score_with(yardstick.luck([score])) == score
}
