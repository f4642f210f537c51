const even_bread = Split { food: :bread, mo: 46, bert: 54 }
const berts_cheese = Split { food: :cheese, mo: 40, bert: 60 }

test "nobody minds a difference within the margin" {
  expect mood_of(each(Worker.all), [even_bread]) == :pleased
}

test "only a worker who is short complains, and about the worst of it" {
  splits = [even_bread, berts_cheese, Split { food: :pickle, mo: 1, bert: 9 }]
  expect mood_of(:mo, splits) == :short_of(:pickle) and mood_of(:bert, splits) == :smug
}

test "both can be short at once" {
  splits = [berts_cheese, Split { food: :pickle, mo: 9, bert: 1 }]
  expect mood_of(:mo, splits) == :short_of(:cheese) and mood_of(:bert, splits) == :short_of(:pickle)
}
