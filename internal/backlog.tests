import random

type Try = works | in_vain

// A backlog, and the entries that are awaiting removal, in the order that they came.
type Sweeper { backlog: Backlog<Int> = Backlog(), entries: List<Int> = [] }

fn sweeper_of(entries: [Int]) -> Sweeper { Sweeper { entries } }

// The order in which the next sweep would ask about the entries.
fn Sweeper.order(self) -> List<Int> { @backlog.arrange(@entries) }

// Runs a sweep that has time for just these tries.
fn Sweeper.sweep(edit self, tries: [Try]) {
  order = @order()
  attempts =
    List.filled_by(tries.size, at => Attempt { item: order[at], is_removed: tries[at] is :works })
  @backlog.record_sweep(Report { attempts, unasked: order[tries.size..] })
  @entries.retain(item => not attempts.has(Attempt { item, is_removed: true }))
}

// Adds an entry whose removal didn't work outside a sweep, as a close's may not.
fn Sweeper.add_retry(edit self, entry: Int) {
  @entries.push(entry)
  @backlog.record_failure(entry)
}

test "untried entries keep their order, and the backlog forgets those that are removed" {
  var sweeper = sweeper_of([3, 1, 2])
  expect sweeper.order() == [3, 1, 2]
  sweeper.sweep([:in_vain])
  expect sweeper.order() == [1, 2, 3]
  sweeper.sweep([:works, :works, :works])
  expect sweeper.backlog.is_empty()
}

test "entries that are due go first, then retries as they failed, and then newer entries" {
  var sweeper = sweeper_of([1, 2, 3])
  sweeper.sweep([:in_vain])
  sweeper.entries.insert(0, 5)
  sweeper.add_retry(4)
  expect sweeper.order() == [2, 3, 1, 4, 5]
}

test "a sweep that asks about nothing changes nothing" {
  var sweeper = sweeper_of([1, 2, 3])
  sweeper.add_retry(4)
  sweeper.sweep([])
  expect sweeper.order() == [4, 1, 2, 3]
}

test "a round ends when a retry has led a sweep, and then the newer entries are due" {
  var sweeper = sweeper_of([1, 2])
  sweeper.sweep([:in_vain])
  sweeper.entries.push(3)

  // This sweep gets to the retry, but it may have had little time left for it.
  sweeper.sweep([:works, :in_vain])
  expect sweeper.order() == [1, 3]
  sweeper.sweep([:in_vain])
  expect sweeper.order() == [3, 1]
}

test "a round ends when a sweep gets past every retry" {
  var sweeper = sweeper_of([1, 2])
  sweeper.sweep([:in_vain])
  sweeper.entries.extend([3, 4])
  sweeper.sweep([:works, :in_vain, :works])
  expect sweeper.order() == [4, 1]
}

test "a retry goes to the back only when it has led a sweep" {
  var sweeper = sweeper_of([])
  for entry in 1..=3 { sweeper.add_retry(entry) }
  sweeper.sweep([:in_vain, :in_vain])
  expect sweeper.order() == [2, 3, 1]
}

test "an untried entry that fails at a sweep's end leads the next one, and then is a retry" {
  var sweeper = sweeper_of([1, 2, 3, 4])
  sweeper.sweep([:works, :in_vain, :in_vain])
  expect sweeper.order() == [3, 4, 2]
  sweeper.sweep([:in_vain])
  expect sweeper.order() == [4, 2, 3]
}

test "second chances that work and leave time for more are never used up" {
  var sweeper = sweeper_of(List.filled_by(30, at => at))
  for next in 1..30 {
    sweeper.sweep([:works, :in_vain])
    expect sweeper.order()[0] == next
  }
}

// The first sweep begins a round, and each of the next eight wastes its second chance.
fn waste_every_second_chance(edit sweeper: Sweeper) {
  sweeper.sweep([:works, :in_vain])
  for _ in 0..8 { sweeper.sweep([:in_vain, :in_vain]) }
}

test "after eight wasted second chances, there are none for the rest of this round or the next" {
  var sweeper = sweeper_of(List.filled_by(11, at => at + 1))
  waste_every_second_chance(edit sweeper)
  expect sweeper.order() == [11, 2, 3, 4, 5, 6, 7, 8, 9, 10]

  // Every retry is removed, and so this round ends. In the next, 13 gets no second chance.
  sweeper.entries.extend([12, 13, 14])
  sweeper.sweep(List.filled(11, Try.works) + [Try.in_vain])
  expect sweeper.order() == [14, 13]

  // In the round after that, 16 does.
  sweeper.entries.extend([15, 16, 17])
  sweeper.sweep([:works, :works, :works, :in_vain])
  expect sweeper.order() == [16, 17]
}

test "at worst, eight second chances and a turn of two sweeps hold up a new entry" {
  var sweeper = sweeper_of(List.filled_by(11, at => at + 1))
  waste_every_second_chance(edit sweeper)
  sweeper.entries.push(99)
  sweeper.sweep([:works, :in_vain])
  expect sweeper.order().last() == 99
  sweeper.sweep([:in_vain])
  expect sweeper.order().first() == 99
}

// A sweep holds up an untried entry if it doesn't ask about it, but does ask in vain about another
// for at least the second time.
test "however the sweeps go, none of the untried entries is held up by more than ten" (seed: u64) {
  var rng = random.new(seed), sweeper = sweeper_of([]), next = 0
  var tried = Set<Int>(), held_up = Map<Int, Int>()
  for _ in 0..100 {
    for _ in 0..if rng.below(10) == 0 { rng.below(30) } else { rng.below(2) } {
      sweeper.entries.insert(rng.below(sweeper.entries.size + 1), next)
      next += 1
    }

    order = sweeper.order()
    tries = List.filled_by(min(order.size, rng.below(4)), _ => Try.all[min(rng.below(4), 1)])
    has_retried = any at in 0..tries.size { tries[at] is :in_vain and tried.has(order[at]) }
    sweeper.sweep(tries)
    tried.extend(order[..tries.size])
    if not has_retried { continue }

    for entry in order.filter(entry => not tried.has(entry)) {
      held_up.increment(entry)
      expect held_up[entry] <= 10
    }
  }
}
