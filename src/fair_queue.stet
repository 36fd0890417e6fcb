// A queue in which owners take turns, so that one batch's large fan-out can't hold up the others.
import shared_state { KeyQueue, Queue, Table, Visitor }

// An owner is in `turns` and `lines` for just as long as it has items.
pub type FairQueue<K: Key + Copy + Owned, T: Copy + Owned> {
  turns: KeyQueue<K>,
  lines: Table<K, Queue<T>>,
}

pub fn FairQueue.new<K: Key + Copy + Owned, T: Copy + Owned>() -> FairQueue<K, T> {
  FairQueue { turns: KeyQueue(), lines: Table() }
}

pub fn FairQueue.visit(edit self, edit visitor: Visitor) {
  @turns.visit(edit visitor)
  @lines.visit_with_rows(edit visitor, (line, inner) => line.visit(edit inner))
}

// How many items an owner has waiting.
pub spec fn FairQueue.count(self, owner: K) -> Int { @lines.get(owner)?.size() else 0 }

// The owner's item that has `index` others ahead of it.
pub spec fn FairQueue.item(self, owner: K, index: Int) -> T? {
  line = try @lines.get(owner)
  if 0 <= index < line.size() { line.get(index) } else { none }
}

pub fn FairQueue.is_empty(self) -> Bool { @turns.is_empty() }

pub fn FairQueue.has(self, owner: K) -> Bool { @turns.has(owner) }

pub fn FairQueue.push(edit self, owner: K, take item: T) {
  claim @lines.get(owner) is some(line)
    and identical(line.get((old self).count(owner)), some(old item))
  claim every other: K, index: Int {
    identical(@item(other, index), (old self).item(other, index))
      or other == owner
        and index == (old self).count(owner)
        and identical(@item(other, index), some(old item))
  }

  @turns.push_back(owner)
  @lines.get_or_insert(owner, Queue()).push_back(item)
}

pub fn FairQueue.pop(edit self) -> T? {
  claim if result is not none {
    (old @turns).first() is some(first)
      and identical(result, (old self).item(first, 0))
      and every other: K, index: Size {
        identical(@item(other, index), (old self).item(other, index + Int(other == first)))
      }
  }

  owner = try @turns.pop_front()
  item = @lines.at_to_edit(owner).pop_front()
  if @lines.at(owner).is_empty() { @lines.remove(owner) } else { @turns.push_back(owner) }
  item
}

pub fn FairQueue.remove(edit self, owner: K) {
  claim every other: K, index: Int {
    identical(
      @item(other, index),
      if other == owner { none } else { (old self).item(other, index) },
    )
  }

  @turns.remove(owner)
  @lines.remove(owner)
}

// Drops those of an owner's items that `keep` turns down, and returns them. It has to have some.
pub fn FairQueue.retain(edit self, owner: K, keep: fn(T) -> Bool) -> List<T> {
  claim @has_only_thinned(old self, owner, (old self).count(owner))
  claim every index: Size {
    if @item(owner, index) is some(item) { keep(item) }
  }

  claim every item in result {
    not keep(item) and any was: Size { identical((old self).item(owner, was), some(item)) }
  }

  // The prover can't follow `Queue.retain`, which copies the line too.
  line = copy @lines.at(owner)
  @lines.put(owner, Queue())
  var dropped = List<T>()
  for at in 0..line.size() {
    invariant @has_only_thinned(old self, owner, at)
    invariant every index: Size {
      if @item(owner, index) is some(item) { keep(item) }
    }

    item = line.get(at) else panic("a queue has no gaps")
    prove identical((old self).item(owner, at), some(item))
    if keep(item) { @push(owner, item) } else { dropped.push(item) }
  }

  if @lines.at(owner).is_empty() { @remove(owner) }
  dropped
}

// The owner's items were among its first `count`, in the same order, and no other's have changed.
pub spec fn FairQueue.has_only_thinned(
  self,
  before: FairQueue<K, T>,
  owner: K,
  count: Int,
) -> Bool {
  (every other: K, index: Int {
    other == owner or identical(@item(other, index), before.item(other, index))
  })
    and (every index: Size {
      if @item(owner, index) is some(item) {
        any was: Size {
          was < count and identical(before.item(owner, was), some(item))
        }
      }
    })
    and every index: Size, later: Size {
      if index < later
          and @item(owner, index) is some(item)
          and @item(owner, later) is some(later_item) {
        any was: Size, was_later: Size {
          was < was_later < count
            and identical(before.item(owner, was), some(item))
            and identical(before.item(owner, was_later), some(later_item))
        }
      }
    }
}

test "owners take turns, and each one's items stay in order" {
  var queue: FairQueue<Int, Int> = FairQueue()
  for item in [11, 12, 13, 21, 31, 32, 41] { queue.push(item / 10, item) }
  queue.remove(2)
  expect queue.has(1) and not queue.has(2)

  var order = List<Int>()
  while queue.pop() is some(item) { order.push(item) }
  expect order == [11, 31, 41, 12, 32, 13]
  expect queue.is_empty() and queue.lines.is_empty()
}

test "an owner that has some of its items dropped keeps its turn" {
  var queue: FairQueue<Int, Int> = FairQueue()
  for item in [11, 12, 13, 21, 31, 32] { queue.push(item / 10, item) }
  for owner in 1..=2 {
    expect queue.retain(owner, item => item % 10 > 1) == [10 * owner + 1]
  }

  expect not queue.has(2)

  var order = List<Int>()
  while queue.pop() is some(item) { order.push(item) }
  expect order == [12, 31, 13, 32] and queue.lines.is_empty()
}
