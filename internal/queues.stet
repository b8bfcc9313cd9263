// Keeps a status for each of a fixed number of slots, and a queue for each status. A slot joins the
// back of a queue whenever its status is set, so the front is the slot that has waited longest.
// Setting a status and finding a front both take constant time.

pub type Status = free | offered | mapped | removing | quarantined

const status_count = 5

pub type Slot = Int where 0 <= it < 1 << 16
pub type SlotCount = Int where 0 <= it <= 1 << 16

type Node { status: Status, since: MonotonicTime, previous: u32, next: u32 }

// Each queue is a doubly linked ring. The first `size` nodes are the slots. After them comes one
// anchor for each status, which sits between the back of its queue and the front.
pub type Queues { pub readonly size: SlotCount, pub readonly now: MonotonicTime, nodes: List<Node> }
  where nodes.size == size + status_count

// Returns queues in which every slot is free, in ascending order.
pub fn Queues.new(size: SlotCount) -> Queues {
  nodes = List.filled_by(size + status_count, at => first_node(size, at))
  Queues { size, now: MonotonicTime.distant_past(), nodes }
}

fn first_node(size: SlotCount, at: Int) -> Node {
  require 0 <= at < size + status_count

  since = MonotonicTime.distant_past()
  if at > size {
    return Node { status: Status.all[at - size], since, previous: u32(at), next: u32(at) }
  }

  previous = if at == 0 { size } else { at - 1 }
  next = if at == size { 0 } else { at + 1 }
  Node { status: :free, since, previous: u32(previous), next: u32(next) }
}

pub fn Queues.status(self, slot: Slot) -> Status {
  require slot < @size

  @nodes[slot].status
}

// Returns the time at which the slot's status was last set.
pub fn Queues.since(self, slot: Slot) -> MonotonicTime {
  require slot < @size

  @nodes[slot].since
}

// Returns the slot that has had this status for longest.
pub fn Queues.oldest(self, status: Status) -> Slot? {
  front = Int(@nodes[@size + Int(status)].next)
  if front < @size { front } else { none }
}

// Returns the slots that have this status, oldest first.
pub fn Queues.members(self, status: Status) -> List<Slot> {
  var slots = List<Slot>(), at = Int(@nodes[@size + Int(status)].next)
  while at < @size {
    slots.push(at)
    at = @nodes[at].next
  }

  slots
}

// Moves the time forward. An earlier time is ignored, since it would put the queues out of order.
pub fn Queues.advance(edit self, time: MonotonicTime) { @now = max(@now, time) }

// Moves a slot to the back of a status's queue, even if it has that status already.
pub fn Queues.set(edit self, slot: Slot, status: Status) {
  require slot < @size

  Node { previous, next, .. } = @nodes[slot]
  @nodes[previous].next = next
  @nodes[next].previous = previous

  anchor = u32(@size + Int(status))
  back = @nodes[anchor].previous
  @nodes[slot] = Node { status, since: @now, previous: back, next: anchor }
  @nodes[back].next = u32(slot)
  @nodes[anchor].previous = u32(slot)
}
