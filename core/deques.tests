// A deque of 0..size. Its items may wrap around its storage, since `dropped` others came before.
fn counting_to(size: Size, dropped: Size) -> Deque<Int> {
  var deque = Deque<Int>()
  for n in -dropped..size {
    deque.push_back(n)
    keep_last(edit deque, size)
  }

  deque
}

test "each call does what a List's would" {
  (size, count) = (each(0..=5), each(0..=6))
  var deque = counting_to(size, dropped: each(0..=8))
  list = List.filled_by(size, n => n)
  kept = max(size - count, 0)
  expect slice(deque, kept / 2, kept) == list[kept / 2..kept]
  expect take_last(edit deque, count) == list.last_items(count)

  extend(edit deque, [8, 9])
  expect deque.into_list() == list[..kept] + [8, 9]
}
