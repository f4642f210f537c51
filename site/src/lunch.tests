import ./support/heaps { halves_heaped_bread, heaped, heaped_pickled, heaped_toast }

test "a whole lunch with a fair answer is served" {
  expect Lunch.checked(:toast, heaped_toast.portions, heaped_toast.fair)?.dish == :toast
  expect Lunch.checked(:pickled, heaped_pickled.portions, heaped_pickled.fair)?.dish == :pickled
}

test "a lunch isn't served if its answer only halves one food" {
  expect Lunch.checked(:toast, heaped_toast.portions, halves_heaped_bread) is none
}

test "a lunch isn't served with a food that's missing, empty, short, repeated or out of place" {
  (bread, cheese) = (heaped_toast.portions[0], heaped_toast.portions[1])
  faulty: List<List<Portion>> = [
    [],
    [bread],
    [bread, heaped(:cheese, 0, 0, at: (2000, 4000))],
    [bread, heaped(:cheese, 299, 299, at: (2000, 4000))],
    [bread, bread],
    [bread, cheese, cheese],
    [cheese, bread],
    heaped_pickled.portions,
  ]

  for portions in faulty {
    expect scales.score(portions, heaped_toast.fair) == 100
    expect Lunch.checked(:toast, portions, heaped_toast.fair) is none
  }

  expect Lunch.checked(:pickled, heaped_toast.portions, heaped_pickled.fair) is none
}

test "a lunch isn't served if its answer needs the other tool" {
  expect Lunch.checked(:toast, heaped_toast.portions, heaped_pickled.fair) is none
  expect Lunch.checked(:pickled, heaped_pickled.portions, heaped_toast.fair) is none
}
