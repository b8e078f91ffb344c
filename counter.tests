test "prescale 3 accepts the third and the sixth candidate" {
  var counter = Counter.new(3), accepted = List<Int>()
  for candidate in 1..=8 {
    if counter.step() { accepted.push(candidate) }
  }

  expect accepted == [3, 6] and counter.value == 2
}

test "prescale 1 accepts everything" {
  var counter = Counter.new(1)
  expect counter.step() and counter.step()
  expect counter.advance(1000) == 1000 and counter.value == 0
}

test "a prescale is at least 1" {
  expect Prescale.of(0) is none and Prescale.of(-1) is none and Prescale.of(1) == 1
}

test "k candidates give k / N accepts, wherever they're split" {
  for prescale in 1..=6 {
    for first in 0..14 {
      for second in 0..14 {
        var counter = Counter.new(prescale)
        accepted = counter.step_each(first) + counter.advance(second)
        expect accepted == (first + second) / prescale
        expect counter.value == (first + second) % prescale
      }
    }
  }
}

test "the largest prescale and the largest batch don't overflow" {
  largest = Int.max_value()
  var counter = Counter.new(largest)
  expect counter.advance(largest - 1) == 0
  expect counter.advance(largest) == 1 and counter.value == largest - 1
  expect counter.step() and counter.value == 0

  var unprescaled = Counter.new(1)
  expect unprescaled.advance(largest) == largest
}
