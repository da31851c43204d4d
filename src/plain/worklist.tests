// A first-in, first-out queue that holds each item at most once.
pub type Worklist<T: Key + Copy> { queue: Deque<T> = Deque(), waiting: Set<T> = Set() }

pub fn Worklist.new() -> Worklist<T> { Worklist<T> {} }

pub fn Worklist.add(edit self, item: T) {
  from item

  if @waiting.add(item) { @queue.push_back(item) }
}

pub fn Worklist.next(edit self) -> T? {
  item = try @queue.pop_front()
  _ = @waiting.swap_remove(item)
  item
}
