// A List's calls on a range of items, for a Deque. Each takes time only for the items that it
// copies or drops, and none can panic, whatever it's given.

import ./history { Offset }

// Copies the items in start..end, which have to be there.
pub fn slice<T: Owned + Copy>(deque: Deque<T>, start: Int, end: Int) -> List<T> {
  spec is_there = 0 <= start <= end <= deque.size

  claim if is_there { identical(result, deque.items()[start..end]) }

  var items = List<T>()
  for at in start..end { items.push(deque.get(at) else break) }

  items
}

// Copies the last `count` items, or all if there are fewer.
pub fn last_items<T: Owned + Copy>(deque: Deque<T>, count: Offset) -> List<T> {
  slice(deque, max(deque.size - count, 0), deque.size)
}

// Removes and returns those items.
pub fn take_last<T: Owned + Copy>(edit deque: Deque<T>, count: Offset) -> List<T> {
  items = last_items(deque, count)
  keep_first(edit deque, max(deque.size - count, 0))
  items
}

pub fn extend<T: Owned + Copy>(edit deque: Deque<T>, items: [T]) {
  claim identical(deque.items(), (old deque).items() + items)

  for item in items { deque.push_back(item) }
}

// Drops all but the first `count` items.
pub fn keep_first<T: Owned>(edit deque: Deque<T>, count: Offset) {
  spec before = (old deque).items()

  claim identical(deque.items(), before[..min(count, before.size)])

  while deque.size > count {
    decreases deque.size

    _ = deque.pop_back()
  }
}

// Drops all but the last `count` items.
pub fn keep_last<T: Owned>(edit deque: Deque<T>, count: Offset) {
  spec before = (old deque).items()

  claim identical(deque.items(), before[max(before.size - count, 0)..])

  while deque.size > count {
    decreases deque.size

    _ = deque.pop_front()
  }
}
