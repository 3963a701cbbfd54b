// Finds which harvests the closures recall, and what a change to a closure would do to them.
part of state

// What claims mean by a recalled lot. It calls none of the searches below, which are proved against
// it.
pub spec fn State.is_unsafe(self, lot: Lot) -> Bool {
  @harvests.row(lot.harvest) is some(harvest) and any id: Text {
    @closures.row(id) is some(closure) and closure.covers(harvest)
  }
}

// This is worked out each time and not saved with the lots, so a closure takes effect in one small
// change, and no piece or late tag can miss it.
pub fn State.is_recalled(self, lot: Lot) -> Bool {
  claim result == @is_unsafe(lot)

  @has_closure_covering(@harvest_of(lot))
}

pub fn State.has_closure_covering(self, harvest: Harvest) -> Bool {
  claim result == any id: Text {
    @closures.row(id) is some(closure) and closure.covers(harvest)
  }

  closures = @closures.all_with_key(it => it.area, harvest.area).values()
  closures.any(closure => closure.covers(harvest))
}

fn State.closures_covering(self, harvest: Harvest) -> List<Text> {
  claim every id: Text {
    result.has(id) == (@closures.row(id) is some(closure) and closure.covers(harvest))
  }

  in_area = @closures.all_with_key(it => it.area, harvest.area).to_list()
  in_area.filter(((_, closure)) => closure.covers(harvest)).map(((id, _)) => id)
}

// Lapses an account's acknowledgement of each closure that covers this harvest.
pub fn State.lapse_acknowledgements(edit self, account: Text, harvest: Harvest) {
  claim identical(self, State { ..old self, acknowledgements: @acknowledgements })
  claim every id: Text, whose: Text {
    is_due = whose == account and @closures.row(id) is some(closure) and closure.covers(harvest)
    @acknowledgements.row((id, whose))
      == if is_due { none } else { (old @acknowledgements).row((id, whose)) }
  }

  ids = @closures_covering(harvest)
  for done, closure_id in ids {
    invariant every id: Text, whose: Text {
      is_done = whose == account and ids[..done].has(id)
      @acknowledgements.row((id, whose))
        == if is_done { none } else { (old @acknowledgements).row((id, whose)) }
    }

    @acknowledgements.remove((closure_id, account))
  }
}

// The ids of the harvests that `closure` covers, oldest tag first. It reads none of the others.
pub fn State.recalled_by(self, closure: Closure) -> List<Text> {
  claim every id: Text {
    result.has(id) == (@harvests.row(id) is some(harvest) and closure.covers(harvest))
  }

  claim result.all_distinct(id => id)

  (first, last) = closure.days()
  var ids = @harvests_between(closure.area, first, last)
  ids.sort()
  ids.dedup()  // None is repeated, but a proof doesn't know that of a range.
  ids
}

spec fn State.is_between(self, id: Text, area: Text, first: Int, last: Int) -> Bool {
  @harvests.row(id) is some(harvest)
    and harvest.area == area
    and first <= harvest.date.day_number() <= last
}

fn State.harvests_between(self, area: Text, first: Int, last: Int) -> List<Text> {
  claim every id: Text {
    if result.has(id) { @is_between(id, area, first, last) }
  }

  // No proof of this is found if it calls `is_between`.
  claim every id: Text {
    if @harvests.row(id) is some(harvest)
        and harvest.area == area
        and first <= harvest.date.day_number() <= last {
      result.has(id)
    }
  }

  @harvests.all_by(it => it.area_and_day).from((area, first)).through((area, last)).keys()
}

fn State.has_harvest_between(self, area: Text, first: Int, last: Int) -> Bool {
  claim result == any id: Text { @is_between(id, area, first, last) }

  by_day = @harvests.all_by(it => it.area_and_day)
  ids = by_day.from((area, first)).through((area, last)).limit(1).keys()
  prove every id: Text {
    if ids.has(id) { @is_between(id, area, first, last) }
  }

  prove every id: Text {
    if @is_between(id, area, first, last) { ids.size > 0 }
  }

  ids.size > 0
}

// Whether changing `closure` to `changed`, as a new last day does, would leave out a harvest.
//
// Unlike `would_free_harvest`, it doesn't count other closures. One of those might keep the
// harvest recalled, but this closure goes on standing, and its own report and progress would lose
// those oysters. It could even turn `complete` while they're still held.
pub fn State.would_drop_harvest(self, closure: Closure, changed: Closure) -> Bool {
  claim result == any id: Text {
    @harvests.row(id) is some(harvest) and closure.covers(harvest) and not changed.covers(harvest)
  }

  ((first, last), (new_first, new_last)) = (closure.days(), changed.days())
  if changed.area != closure.area { return @has_harvest_between(closure.area, first, last) }
  @has_harvest_between(closure.area, first, min(last, new_first - 1))
    or @has_harvest_between(closure.area, max(first, new_last + 1), last)
}

pub spec fn State.is_covered_without(self, id: Text, harvest: Harvest) -> Bool {
  any other_id: Text {
    other_id != id and @closures.row(other_id) is some(other) and other.covers(harvest)
  }
}

// Whether withdrawing `closure`, which is saved as `id`, would leave a harvest that nothing
// recalls.
//
// It counts the other closures, since a withdrawn one has no report or progress to mislead anyone.
// That's what lets a duplicate be withdrawn, or a closure that has been replaced.
pub fn State.would_free_harvest(self, id: Str, closure: Closure) -> Bool {
  claim result == any harvest_id: Text {
    @harvests.row(harvest_id) is some(harvest)
      and closure.covers(harvest)
      and not @is_covered_without(id, harvest)
  }

  (first, last) = closure.days()
  @has_harvest_outside(closure.area, first, last, @other_periods(id, closure.area))
}

// The periods of an area's closures, leaving out the closure `id`.
fn State.other_periods(self, id: Str, area: Text) -> List<(Int, Int)> {
  claim every i in 0..result.size, j in i..result.size { result[i].0 <= result[j].0 }
  claim every harvest_id: Text {
    if @harvests.row(harvest_id) is some(harvest) and harvest.area == area {
      @is_outside(harvest_id, area, result) == not @is_covered_without(id, harvest)
    }
  }

  in_area = @closures.all_with_key(it => it.area, area).to_list()
  others = in_area.filter(((other_id, _)) => other_id != id)
  prove every (other_id, other) in others {
    other_id != id and @closures.row(other_id) == other and other.area == area
  }

  periods_of(others)
}

// Their first and last days, in order of the first.
fn periods_of(closures: [(Text, Closure)]) -> List<(Int, Int)> {
  claim every i in 0..result.size, j in i..result.size { result[i].0 <= result[j].0 }
  claim every harvest: Harvest {
    result.any(((start, end)) => start <= harvest.date.day_number() <= end)
      == closures.any(((_, closure)) => closure.covers(Harvest { ..harvest, area: closure.area }))
  }

  var periods = closures.map(((_, closure)) => closure.days())
  periods.sort_by(period => period.0)
  periods
}

spec fn State.is_outside(self, id: Text, area: Text, periods: [(Int, Int)]) -> Bool {
  every (start, end) in periods { not @is_between(id, area, start, end) }
}

// Whether a harvest from between these days is in none of the periods. It looks only in the gaps
// that they leave, and so reads no more than one harvest.
fn State.has_harvest_outside(
  self,
  area: Text,
  first: Int,
  last: Int,
  periods: [(Int, Int)],
) -> Bool {
  proved require every i in 0..periods.size, j in i..periods.size { periods[i].0 <= periods[j].0 }
  claim result == any id: Text {
    @is_between(id, area, first, last) and @is_outside(id, area, periods)
  }

  var next = first
  for done, (start, end) in periods {
    invariant next >= first and every period in periods[..done] { period.1 < next }
    invariant every id: Text {
      if @is_between(id, area, first, min(last, next - 1)) { not @is_outside(id, area, periods) }
    }

    if @has_harvest_between(area, next, min(last, start - 1)) { return true }
    next = max(next, end + 1)
  }

  @has_harvest_between(area, next, last)
}
