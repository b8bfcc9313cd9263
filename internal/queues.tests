const start = MonotonicTime.distant_past()

expect Status.all.size == status_count

test "every slot starts free, in ascending order" {
  size = each(0, 1, 3, 1 << 16)
  queues = Queues.new(size)
  free = queues.members(:free)
  expect free.size == size and every at in 0..size { free[at] == at }
  expect Status.all.all(status => status == :free or queues.oldest(status) is none)
}

test "time never goes backward" {
  var queues = Queues.new(1)
  queues.advance(start + 9s)
  queues.advance(start + 2s)
  queues.set(0, :mapped)
  expect queues.since(0) == start + 9s
}

type SmallSlot = Int where 0 <= it < 4
type Step = set(SmallSlot, Status) | advance(u8)
data Row { slot: Slot, status: Status, since: MonotonicTime }

test "the queues agree with one list in the order of the changes" (steps: List<Step>) {
  var queues = Queues.new(4), now = start
  var rows = List.filled_by(4, slot => Row { slot, status: :free, since: start })
  for step in steps {
    match step {
      :set(slot, status) => {
        queues.set(slot, status)
        rows.retain(row => row.slot != slot)
        rows.push(Row { slot, status, since: now })
      }
      :advance(seconds) => {
        now += Int(seconds) * 1s
        queues.advance(now)
      }
    }

    for row in rows {
      expect queues.status(row.slot) == row.status and queues.since(row.slot) == row.since
    }

    for status in Status.all {
      slots = rows.filter(row => row.status == status).map(row => row.slot)
      expect queues.members(status) == slots
      expect queues.oldest(status) == slots.first()
    }
  }
}
