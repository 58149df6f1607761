fn starts_for(weights: List<Int>) -> List<Size> {
  var weigher = Weigher.new(10, 5)
  for weight in weights { weigher.add(weight) }
  weigher.finish()
}

test starts_for {
  []              => [10]
  [1, 1]          => [10, 12]
  [2, 3]          => [10, 12]
  [9, 4, 1, 1, 1] => [10, 11, 13, 15]
}

test "the parts and the batches each take in every rule once" {
  count = each(0, 1, 128, 129, 20_000)
  var by_rule = List.filled(count, -1)
  (sizes, starts) = survey_in_parts(edit by_rule, (first, edit own, edit weigher) => {
    for at in 0..own.size {
      own[at] = first + at
      weigher.add(100)
    }

    own.size
  })

  expect by_rule == List.filled_by(count, rule => rule) and sizes.sum() == count
  expect starts.first() == 0 and starts.last() == count
  for at in 1..starts.size {
    expect 0 < starts[at] - starts[at - 1] <= batch_weight.ceil_div(100)
  }
}
