// The limits that a caller can put on a search.

part of streaks

// Only Limits.new can make one of these, so a search never starts with a limit that's negative.
pub type Limits {
  // No streak contains a stretch that loses, in total, more than this.
  pub readonly dip: Limit?,

  // Only the streaks that total at least this are kept.
  pub readonly least_total: Int,

  // Of those, only this many are kept: the ones with the highest totals, and the earlier on ties.
  pub readonly count: Limit?,
}

type Limit = Int where it >= 0

pub type NegativeLimit = dip(Int) | count(Int)

NegativeLimit is Shown {
  fn text(self) -> Text {
    match self {
      :dip(dip) => "the dip limit is {dip}, but it can't be negative"
      :count(count) => "the count is {count}, but it can't be negative"
    }
  }
}

// A limit that's left out doesn't apply.
pub fn Limits.new(dip: Int? = none, least_total: Int = 1, count: Int? = none) -> Limits
    fails NegativeLimit {
  claim fails == ((dip is some(given) and given < 0) or (count is some(given) and given < 0))
  claim if succeeds {
    result.dip == dip and result.least_total == least_total and result.count == count
  }

  var limits = Limits { dip: none, least_total, count: none }
  if dip is some(given) { limits.dip = Limit.of(given) else fail :dip(given) }
  if count is some(given) { limits.count = Limit.of(given) else fail :count(given) }
  limits
}
