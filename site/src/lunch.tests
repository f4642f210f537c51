import ./helpers { fair, fair_ring, fair_to_bread, heaped, heaped_pickled, heaped_toast }

test "a whole lunch with a fair answer is served" {
  expect Lunch.checked(:toast, heaped_toast, fair)?.dish == :toast
  expect Lunch.checked(:pickled, heaped_pickled, fair_ring)?.dish == :pickled
}

test "a lunch isn't served if its answer only halves one food" {
  expect Lunch.checked(:toast, heaped_toast, fair_to_bread) is none
}

test "a lunch isn't served with a food that's missing, empty, short, repeated or out of place" {
  (bread, cheese) = (heaped_toast[0], heaped_toast[1])
  faulty: List<List<Portion>> = [
    [],
    [bread],
    [bread, heaped(:cheese, 0, 2000, 4000)],
    [bread, heaped(:cheese, 299, 2000, 4000)],
    [bread, bread],
    [bread, cheese, cheese],
    [cheese, bread],
    heaped_pickled,
  ]

  for portions in faulty {
    expect scales.score(portions, fair) == 100
    expect Lunch.checked(:toast, portions, fair) is none
  }

  expect Lunch.checked(:pickled, heaped_toast, fair_ring) is none
}

test "a lunch isn't served if its answer needs the other tool" {
  expect Lunch.checked(:toast, heaped_toast, fair_ring) is none
  expect Lunch.checked(:pickled, heaped_pickled, fair) is none
}
