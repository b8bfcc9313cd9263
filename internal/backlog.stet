// The order in which sweeps ask the device to remove entries. One removal can use up a whole sweep,
// so neither the entries that haven't been tried nor those that have failed may always go first.
//
// Sweeps work in rounds, each of which may take many sweeps. A round tries the entries that were
// untried when it began, and then gives the retries a turn. Newer entries wait behind both:
//
//     due in this round -> retries -> newer
//
// An untried entry is asked about in the round that it arrives in, or is due in the next. Until
// then, an entry that was asked about in vain can hold it up in just two ways:
// - In the retries' turn that ends the first round, for at most two sweeps (see `ends_round`).
// - By wasting a second chance, for at most eight sweeps in the two rounds (see `Budget`).
// That makes the ten sweeps that the table promises.

// A removal that the device was asked for.
pub data Attempt<Item: Plain> { item: Item, is_removed: Bool }

// What one sweep did with the entries, in the order that they were arranged.
pub data Report<Item: Plain> {
  attempts: List<Attempt<Item>>,
  unasked: [Item],  // The sweep ran out of time before it asked about these.
}

pub fn Report.unremoved(self) -> Int {
  @attempts.count(attempt => not attempt.is_removed) + @unasked.size
}

// Of the retries, the one with the lowest ticket goes first.
type Ticket = Int

type Group = due | retry(Ticket) | newer

const max_wasted = 8

// Counts the second chances that were wasted, so that no two rounds in a row waste more than
// `max_wasted` between them.
type Budget { this_round: Size = 0, last_round: Size = 0 }

fn Budget.has_room(self) -> Bool { @this_round + @last_round < max_wasted }

fn Budget.waste_one(edit self) { @this_round += 1 }

fn Budget.start_round(edit self) { @last_round = replace(edit @this_round, 0) }

// It keeps no record of the newer entries, since it's given all of them to arrange.
pub type Backlog<Item: Key + Plain> {
  due: Set<Item> = Set(),
  retries: Map<Item, Ticket> = Map(),
  next_ticket: Ticket = 0,
  has_second_chance: Bool = false,  // It's for the first entry that's due.
  budget: Budget = Budget {},
}

pub fn Backlog.new() -> Backlog<Item> { Backlog {} }

pub fn Backlog.is_empty(self) -> Bool { @due.is_empty() and @retries.is_empty() }

fn Backlog.group_of(self, item: Item) -> Group {
  if @due.has(item) { return :due }
  if @retries.get(item) is some(ticket) { :retry(ticket) } else { :newer }
}

// Returns all of the entries that are awaiting removal, in the order for a sweep. Those that are
// due keep their order, and so do the newer ones.
pub fn Backlog.arrange(self, items: [Item]) -> List<Item> {
  claim is_permutation(result, items)

  var due = List<Item>(), retries = List<(Ticket, Item)>(), newer = List<Item>()
  for at, item in items {
    invariant is_permutation(due + retries.map(retry => retry.1) + newer, items[..at])

    match @group_of(item) {
      :due => due.push(item)
      :retry(ticket) => retries.push((ticket, item))
      :newer => newer.push(item)
    }
  }

  retries.sort_by_int(retry => retry.0)
  due + retries.map(retry => retry.1) + newer
}

// A sweep's first attempt, its leader, had all of its time, and the followers had what was left.
pub fn Backlog.record_sweep(edit self, report: Report<Item>) {
  [leader, ..] = report.attempts else return
  followers = report.attempts[1..]
  ends_round = @ends_round(followers.last() else leader)

  if @has_second_chance and wastes_second_chance(leader, followers) { @budget.waste_one() }
  if ends_round { @budget.start_round() }
  second_chance = @choose_second_chance(followers)

  @settle_leader(leader)
  for follower in followers {
    if follower.item != second_chance { @settle_follower(follower) }
  }

  if ends_round {
    @due = Set.of(report.unasked.filter(item => not @retries.has(item)))
  }

  if second_chance is some(item) { @due.add(item) }
  @has_second_chance = second_chance is not none
}

// The retries have had their turn if one could lead a sweep, since nothing was due, or if a sweep
// got past them all. One that stops among them leaves nothing due, so the next ends the round.
fn Backlog.ends_round(self, last: Attempt<Item>) -> Bool {
  @due.is_empty() or @group_of(last.item) is :newer
}

// A sweep's last follower may have failed only for lack of time. If it was untried, it stays due
// and leads the next sweep, as long as the budget allows.
fn Backlog.choose_second_chance(self, followers: [Attempt<Item>]) -> Item? {
  last = try followers.last()
  if last.is_removed or @retries.has(last.item) or not @budget.has_room() { return none }
  last.item
}

// A second chance holds the others up if it fails again, or leaves no time for any of them.
fn wastes_second_chance<Item: Plain>(leader: Attempt<Item>, followers: [Attempt<Item>]) -> Bool {
  not leader.is_removed or followers.is_empty()
}

// A leader that wasn't removed goes behind all of the other retries.
fn Backlog.settle_leader(edit self, leader: Attempt<Item>) {
  @due.swap_remove(leader.item)
  if leader.is_removed { @retries.swap_remove(leader.item) } else { @record_failure(leader.item) }
}

// A follower that's a retry already keeps its ticket, so that it gets to lead a sweep in the end.
fn Backlog.settle_follower(edit self, follower: Attempt<Item>) {
  @due.swap_remove(follower.item)
  if follower.is_removed {
    @retries.swap_remove(follower.item)
  } else if not @retries.has(follower.item) {
    @record_failure(follower.item)
  }
}

// Puts an entry that the device didn't remove behind all of the other retries.
pub fn Backlog.record_failure(edit self, item: Item) {
  @retries[item] = @next_ticket
  @next_ticket += 1
}
