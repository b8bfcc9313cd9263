// The order in which sweeps ask the device to remove entries. One removal can use up a whole sweep,
// so neither the entries that haven't been tried nor those that have failed may always go first.
//
// Sweeps work in rounds, each of which may take many sweeps. A round tries the entries that were
// untried when it began, and then gives the retries a turn. Newer entries wait behind both:
//
//     due in this round -> retries -> untried since the round began
//
// A turn ends when a retry has led a sweep, and so had all of its time, or a sweep has got past
// them all. So it takes at most two sweeps, and an untried entry waits for at most one turn.

// A sweep's last removal may have failed only for lack of time, so it gets a second chance, at the
// start of the next sweep. This many of those may be wasted in any two rounds in a row. With a
// turn's two sweeps, that makes the ten for which an untried entry can be held up.
const max_wasted = 8

// A removal that the device was asked for.
pub data Attempt<Item: Plain> { item: Item, is_removed: Bool }

// What one sweep did with the entries, in the order that they were arranged.
pub data Report<Item: Plain> {
  attempts: List<Attempt<Item>>,
  unasked: [Item],  // The sweep ran out of time before it asked about these.
}

pub fn Report.unremoved(self) -> Int {
  @attempts.count(attempt => not attempt.is_removed) + @unasked.size
}

pub type Backlog<Item: Key + Plain> {
  due: Set<Item> = Set(),
  // Each entry that has been tried in vain has a ticket, and the lowest goes first.
  retries: Map<Item, Int> = Map(),
  next_ticket: Int = 0,
  has_second_chance: Bool = false,  // It's for the first entry that's due.
  wasted: Size = 0,
  wasted_last_round: Size = 0,
}

pub fn Backlog.new() -> Backlog<Item> { Backlog {} }

pub fn Backlog.is_empty(self) -> Bool { @due.is_empty() and @retries.is_empty() }

// Puts all of the entries that are awaiting removal in the order for a sweep. Untried ones that are
// in the same round keep their order.
pub fn Backlog.arrange(self, edit items: [Item]) {
  claim is_permutation(items, old items)

  items.sort_by_int(item => @rank(item))
}

fn Backlog.rank(self, item: Item) -> Int {
  if @due.has(item) { return -1 }
  @retries.get(item) else Int.max_value()
}

pub fn Backlog.record_sweep(edit self, report: Report<Item>) {
  attempts = report.attempts
  if attempts.is_empty() { return }
  last = attempts.size - 1
  is_last_a_retry = @retries.has(attempts[last].item)
  ends_round = @due.is_empty() or not (is_last_a_retry or @due.has(attempts[last].item))

  if @has_second_chance and (last == 0 or not attempts[0].is_removed) { @wasted += 1 }
  if ends_round { @wasted_last_round = replace(edit @wasted, 0) }
  @has_second_chance = last > 0
    and not attempts[last].is_removed
    and not is_last_a_retry
    and @wasted + @wasted_last_round < max_wasted

  settled = if @has_second_chance { last } else { attempts.size }
  for at, attempt in attempts[..settled] {
    @due.swap_remove(attempt.item)
    if attempt.is_removed {
      @retries.swap_remove(attempt.item)
    } else if at == 0 or not @retries.has(attempt.item) {
      // Any other retry keeps its ticket, so that it gets to lead a sweep in the end.
      @record_failure(attempt.item)
    }
  }

  if ends_round {
    @due = Set.of(report.unasked.filter(item => not @retries.has(item)))
    if @has_second_chance { @due.add(attempts[last].item) }
  }
}

// Puts an entry that the device didn't remove behind all of the other retries.
pub fn Backlog.record_failure(edit self, item: Item) {
  @retries[item] = @next_ticket
  @next_ticket += 1
}
