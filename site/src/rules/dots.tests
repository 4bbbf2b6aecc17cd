expect [0, 14, 15, 56, 57, 200].map(count => dots_across([3, count])) == [1, 1, 2, 2, 3, 4]

test "a dot goes in the heap that's nearest its rating" {
  rating = each(-100..=100)
  counts = heaps([rating])
  expect counts.sum() == 1
  expect (rating_under(counts.find(1) else panic("there's no dot")) - rating).abs() <= 2
}
