// Adds up a stage's windows into stretches, and keeps the latest few. A meter measures both its
// cost and its output ratio this way.

// Some items in, and an amount that came with them, such as the busy time or the items out.
pub data Tally { items: i128 = 0, amount: i128 = 0 } where items >= 0 and amount >= 0

fn Tally.plus(self, other: Tally) -> Tally {
  Tally { items: sum_of(@items, other.items), amount: sum_of(@amount, other.amount) }
}

fn Tally.minus(self, part: Tally) -> Tally {
  proved require part.items <= @items and part.amount <= @amount

  Tally { items: @items - part.items, amount: @amount - part.amount }
}

pub fn sum_of(total: i128, more: i128) -> i128 {
  total.checked_add(more) else panic("a stage gets fewer than 2^64 reports")
}

// `pending` has come since the `latest` stretch, which is empty until one has ended. That's apart
// from those `earlier`, so that keeping just one allocates nothing. `total` is all three together.
pub type Stretches {
  earlier: Deque<Tally> = Deque(),
  pub readonly latest: Tally = Tally {},
  pub readonly pending: Tally = Tally {},
  pub readonly total: Tally = Tally {},
}
  claim if @latest.items == 0 { @earlier.is_empty() and @latest == Tally {} }
  claim @total.items == @earlier.into_list().sum(one => one.items) + @latest.items + @pending.items
  claim @total.amount
    == @earlier.into_list().sum(one => one.amount) + @latest.amount + @pending.amount

pub fn Stretches.new() -> Stretches { Stretches {} }

pub fn Stretches.count(self) -> Int {
  if @latest.items == 0 { 0 } else { @earlier.size + 1 }
}

pub fn Stretches.add(edit self, window: Tally) {
  @total = @total.plus(window)
  @pending = @pending.plus(window)
}

// Makes a stretch of what's pending, and drops the oldest if there would be more than `keep`.
pub fn Stretches.end_stretch(edit self, keep: Int) {
  proved require @pending.items > 0

  if @count() == keep {
    oldest = @earlier.pop_front() else replace(edit @latest, Tally {})
    @total = @total.minus(oldest)
  }

  if @latest.items > 0 { @earlier.push_back(@latest) }
  @latest = replace(edit @pending, Tally {})
}
