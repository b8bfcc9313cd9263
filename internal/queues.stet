// Keeps a status for each of a fixed number of slots, and a queue for each status. A slot joins the
// back of a queue whenever its status is set, so the front is the slot that has waited longest.
// Setting a status and finding a front both take constant time.

pub type Status = free | offered | mapped | awaiting_removal | quarantined

const status_count = 5

pub type Slot = Int where 0 <= it < 1 << 16
pub type SlotCount = Int where 0 <= it <= 1 << 16

// Ranks rise from a queue's anchor to its back. They let a proof speak of the order without
// following the links.
spec data Rank { value: Int }

type Node { status: Status, since: MonotonicTime, previous: u32, next: u32, rank: ProofOnly<Rank> }

// Each queue is a doubly linked ring. The first `size` nodes are the slots. After them comes one
// anchor for each status, which sits between the back of its queue and the front.
pub type Queues { pub readonly size: SlotCount, pub readonly now: MonotonicTime, nodes: List<Node> }
  where nodes.size == size + status_count
  claim every status: Status { @nodes[@size + Int(status)].status == status }
  claim every at in 0..@nodes.size { is_linked(@nodes, at) }
  claim every at in 0..@nodes.size { is_ranked(@nodes, @size, at) }
  claim every a in 0..@nodes.size {
    every b in 0..@nodes.size { are_ordered(@nodes, @size, a, b) }
  }
  claim every slot in 0..@size { @nodes[slot].since <= @now }

// Returns queues in which every slot is free, in ascending order.
pub fn Queues.new(size: SlotCount) -> Queues {
  claim result.size == size and result.now == MonotonicTime.distant_past()
  claim every slot in 0..size { result.status(slot) == :free }

  nodes = List.filled_by(size + status_count, at => first_node(size, at))
  Queues { size, now: MonotonicTime.distant_past(), nodes }
}

fn first_node(size: SlotCount, at: Int) -> Node {
  require 0 <= at < size + status_count

  since = MonotonicTime.distant_past()
  if at > size {
    rank: ProofOnly<Rank> = proof_only(Rank { value: 0 })
    return Node { status: Status.all[at - size], since, previous: u32(at), next: u32(at), rank }
  }

  previous = if at == 0 { size } else { at - 1 }
  next = if at == size { 0 } else { at + 1 }
  rank: ProofOnly<Rank> = proof_only(Rank { value: if at == size { 0 } else { at + 1 } })
  Node { status: :free, since, previous: u32(previous), next: u32(next), rank }
}

pub fn Queues.status(self, slot: Slot) -> Status {
  require slot < @size

  @nodes[slot].status
}

// Returns the time at which the slot's status was last set.
pub fn Queues.since(self, slot: Slot) -> MonotonicTime {
  require slot < @size

  @nodes[slot].since
}

// Returns the slot that has had this status for longest.
pub fn Queues.oldest(self, status: Status) -> Slot? {
  claim if result is some(front) { front < @size and @status(front) == status }
  claim every slot in 0..@size {
    if @status(slot) == status { result is some(front) and @since(front) <= @since(slot) }
  }

  front = Int(@nodes[@size + Int(status)].next)
  if front < @size { front } else { none }
}

// Returns the slots that have this status, oldest first.
pub fn Queues.members(self, status: Status) -> List<Slot> {
  claim every slot in result { slot < @size and @status(slot) == status }
  claim every slot in 0..@size {
    if @status(slot) == status { result.has(slot) }
  }

  claim every i in 0..result.size {
    every j in 0..i { result[i] != result[j] }
  }

  claim terminates

  var slots = List<Slot>(), at = Int(@nodes[@size + Int(status)].next)
  spec back = @nodes[@nodes[@size + Int(status)].previous]
  while at < @size {
    decreases if at < @size { back.rank.value + 1 - @nodes[at].rank.value } else { 0 }
    invariant 0 <= at < @nodes.size and @nodes[at].status == status

    invariant every slot in slots {
      at >= @size or @nodes[slot].rank.value < @nodes[at].rank.value
    }

    invariant every slot in 0..@size {
      if @status(slot) == status {
        slots.has(slot) or (at < @size and @nodes[at].rank.value <= @nodes[slot].rank.value)
      }
    }

    slots.push(at)
    at = @nodes[at].next
  }

  slots
}

// Moves the time forward. An earlier time is ignored, since it would put the queues out of order.
pub fn Queues.advance(edit self, time: MonotonicTime) { @now = max(@now, time) }

// Moves a slot to the back of a status's queue, even if it has that status already.
pub fn Queues.set(edit self, slot: Slot, status: Status) {
  require slot < @size
  claim @size == old @size and @now == old @now
  claim @status(slot) == status and @since(slot) == @now
  claim if (old self).status(slot) != status {
    @count((old self).status(slot)) == (old self).count((old self).status(slot)) - 1
  }

  claim every other in 0..@size {
    other == slot
      or (@status(other) == (old self).status(other) and @since(other) == (old self).since(other))
  }

  Node { previous, next, .. } = @nodes[slot]
  @nodes[previous].next = next
  @nodes[next].previous = previous
  prove every at in 0..@nodes.size {
    at == slot or (is_linked(@nodes, at) and is_ranked(@nodes, @size, at))
  }

  prove every a in 0..@nodes.size {
    every b in 0..@nodes.size { a == slot or b == slot or are_ordered(@nodes, @size, a, b) }
  }

  anchor = u32(@size + Int(status))
  back = @nodes[anchor].previous
  prove back != slot and @nodes[back].next == anchor and @nodes[back].status == status
  prove every at in 0..@nodes.size {
    if at != slot and at != back and @nodes[at].status == status {
      are_ordered(@nodes, @size, back, at) and @nodes[at].rank.value < @nodes[back].rank.value
    }
  }

  rank: ProofOnly<Rank> = proof_only(Rank { value: @nodes[back].rank.value + 1 })
  @nodes[slot] = Node { status, since: @now, previous: back, next: anchor, rank }
  @nodes[back].next = u32(slot)
  @nodes[anchor].previous = u32(slot)
  prove every at in 0..@nodes.size { are_ordered(@nodes, @size, slot, at) }
  prove every at in 0..@nodes.size { are_ordered(@nodes, @size, at, slot) }
  prove every at in 0..@nodes.size { are_ordered(@nodes, @size, back, at) }
}

pub spec fn Queues.count(self, status: Status) -> Int {
  claim 0 <= result <= @size

  @nodes[..@size].count(node => node.status == status)
}

// The node's neighbors point back at it, and are in the same queue.
spec fn is_linked(nodes: [Node], at: Int) -> Bool {
  node = nodes[at]
  node.previous < nodes.size
    and nodes[node.previous].next == at
    and node.next < nodes.size
    and nodes[node.next].previous == at
    and nodes[node.next].status == node.status
    and nodes[node.previous].status == node.status
}

// An anchor ranks below every slot, and a link to a slot leads to a higher rank.
spec fn is_ranked(nodes: [Node], size: Int, at: Int) -> Bool {
  node = nodes[at]
  (if at < size { node.rank.value > 0 } else { node.rank.value == 0 })
    and (node.next >= size or node.rank.value < nodes[node.next].rank.value)
}

// Within a queue, no two nodes tie, a link skips no node, and the ranks agree with the times.
spec fn are_ordered(nodes: [Node], size: Int, a: Int, b: Int) -> Bool {
  if a == b or nodes[a].status != nodes[b].status { return true }
  if nodes[a].rank.value > nodes[b].rank.value { return true }
  nodes[a].rank.value < nodes[b].rank.value
    and nodes[a].next < size
    and nodes[nodes[a].next].rank.value <= nodes[b].rank.value
    and (a >= size or nodes[a].since <= nodes[b].since)
}
