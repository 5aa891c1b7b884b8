type Count = Int where 1 <= it <= 6

test "every item is visited, and they come back in order" (count: Count) {
  var items = List.filled_by(count, i => i)
  simulate(() => each(edit items, (edit item) => { item += 10 }))
  expect items == List.filled_by(count, i => i + 10)
}

test "every number is dealt to just one item" (count: Count, numbers: u8) {
  var items = List.filled(count, List<Int>())
  simulate(() => deal(edit items, numbers % 20, (edit item, number) => item.push(number)))
  expect items.flatten().sorted() == List.filled_by(numbers % 20, i => i)
}
