// The terms that the claims about a report use, and the lemmas that their proofs need.
part of report

spec fn recalls(state: State, closure: Closure, harvest_id: Text) -> Bool {
  state.harvests.row(harvest_id) is some(harvest) and closure.covers(harvest)
}

spec fn is_like(line: Line, lot: Lot) -> Bool {
  (line.harvest, line.status) == (lot.harvest, lot.status)
    and (line.holder, line.recipient) == (lot.holder, lot.recipient)
}

// The line is this lot, or the sum that it belongs in.
spec fn stands_for(line: Line, id: Text, lot: Lot) -> Bool {
  is_like(line, lot) and (line.id is none or line.id == id)
}

// Two lines with the same subject would count the same oysters.
spec fn subject(line: Line) -> Line { Line { ..line, count: 0 } }

// The line is one saved lot, or the sum of all those that are like it.
spec fn is_saved(state: State, detail: Detail, line: Line) -> Bool {
  match detail {
    :lots => line.id is some(id)
      and state.lots.row(id) is some(lot)
      and is_like(line, lot)
      and line.count == lot.count
    :sums => line.id is none
      and line.count > 0
      and (line.status is :in_transit) == (line.recipient is not none)
      and line.count
        == state.lots.entries().sum(((_, lot)) => if is_like(line, lot) { lot.count } else { 0 })
  }
}

spec fn are_lots_of(state: State, harvest_ids: [Text], detail: Detail, lines: [Line]) -> Bool {
  (every line in lines {
    is_saved(state, detail, line) and harvest_ids.has(line.harvest)
  })
    and every id: Text {
      if state.lots.row(id) is some(lot) and harvest_ids.has(lot.harvest) {
        any line in lines { stands_for(line, id, lot) }
      }
    }
}

spec fn names(parties: [Party], account: Text, line: Line) -> Bool {
  any party in parties { party.account.id == account and party.lots.has(line) }
}

spec fn lists(parties: [Party], account: Text, id: Text, lot: Lot) -> Bool {
  any party in parties {
    party.account.id == account and any line in party.lots { stands_for(line, id, lot) }
  }
}

// The lot is listed under each person that an official would have to ask about it.
spec fn is_named(report: Report, id: Text, lot: Lot) -> Bool {
  (if lot.status is :held | :in_transit { lists(report.holders, lot.holder, id, lot) })
    and (if lot.recipient is some(to) { lists(report.recipients, to, id, lot) })
    and if lot.status is :sold { lists(report.sellers, lot.holder, id, lot) }
}

// Each lot is under the right person, in the right list. This doesn't call `Line.party`, so that it
// would notice a slip there.
spec fn has_each_in_their_part(report: Report) -> Bool {
  (every party in report.holders {
    every line in party.lots {
      line.holder == party.account.id and line.status is :held | :in_transit
    }
  })
    and (every party in report.recipients {
      every line in party.lots {
        line.recipient == party.account.id and line.status is :in_transit
      }
    })
    and every party in report.sellers {
      every line in party.lots { line.holder == party.account.id and line.status is :sold }
    }
}

// A list that someone can work down, making one call to each person.
spec fn is_roll(state: State, parties: [Party]) -> Bool {
  parties.all_distinct(party => party.account.id) and every party in parties {
    state.accounts.row(party.account.id) is some(account)
      and party.account.name == account.name
      and party.account.contact == account.contact
      and party.lots.size > 0
      and party.lots.all_distinct(line => subject(line))
      and party.count == party.lots.sum(line => line.count)
  }
}

// How many of a harvest's oysters are in lots with this status.
pub spec fn oysters(rows: [(Text, Lot)], harvest_id: Text, status: Status) -> Int {
  rows.sum(((_, lot)) => if lot.harvest == harvest_id and lot.status == status {
    lot.count
  } else {
    0
  })
}

// Partway through a loop over the harvest's lots, each of them is either in `seen`, once, or in
// `left`, and those have no others.
pub spec fn is_walk_of_harvest(
  state: State,
  harvest_id: Text,
  seen: [(Text, Lot)],
  left: SpecMap<Text, Lot>,
) -> Bool {
  seen.all_distinct(row => row.0)
    and (every (id, lot) in seen {
      state.lots.row(id) == lot and lot.harvest == harvest_id and not left.has(id)
    })
    and (every id: Text {
      if left.get(id) is some(lot) { state.lots.row(id) == lot and lot.harvest == harvest_id }
    })
    and every id: Text {
      if state.lots.row(id) is some(lot) and lot.harvest == harvest_id {
        left.has(id) or seen.has((id, lot))
      }
    }
}

spec fn with_status(counts: Map<Kind, Int>, status: Status) -> Int {
  counts.entry_list().sum(entry => if entry.key.status == status { entry.value } else { 0 })
}

spec fn are_counts_of(rows: [(Text, Lot)], counts: Map<Kind, Int>) -> Bool {
  (every (_, lot) in rows { counts.has(kind_of(lot)) })
    and (every kind, count in counts {
      count > 0
        and (any (_, lot) in rows { kind_of(lot) == kind })
        and count == rows.sum(((_, lot)) => if kind_of(lot) == kind { lot.count } else { 0 })
    })
    and every status: Status {
      with_status(counts, status)
        == rows.sum(((_, lot)) => if lot.status == status { lot.count } else { 0 })
    }
}

spec fn is_saved_tag(state: State, shown: HarvestJson) -> Bool {
  state.harvests.row(shown.id) is some(tag)
    and (shown.grower, shown.area) == (tag.grower, tag.area)
    and (shown.date, shown.count) == (tag.date, tag.count)
}

spec fn is_tally_of(state: State, harvest_id: Text, tally: Tally) -> Bool {
  rows = state.lots.entries()
  state.harvests.row(harvest_id)?.count == tally.tagged
    and tally.held == oysters(rows, harvest_id, :held)
    and tally.in_transit == oysters(rows, harvest_id, :in_transit)
    and tally.sold == oysters(rows, harvest_id, :sold)
    and tally.destroyed == oysters(rows, harvest_id, :destroyed)
}

spec fn is_total_of(harvests: [HarvestTally], total: Tally) -> Bool {
  total.tagged == harvests.sum(each => each.totals.tagged)
    and total.held == harvests.sum(each => each.totals.held)
    and total.in_transit == harvests.sum(each => each.totals.in_transit)
    and total.sold == harvests.sum(each => each.totals.sold)
    and total.destroyed == harvests.sum(each => each.totals.destroyed)
}

spec fn adds_up(tally: Tally) -> Bool {
  tally.tagged == tally.held + tally.in_transit + tally.sold + tally.destroyed
}

spec fn people_add_up(report: Report) -> Bool {
  report.holders.sum(party => party.count) == report.totals.held + report.totals.in_transit
    and report.recipients.sum(party => party.count) == report.totals.in_transit
    and report.sellers.sum(party => party.count) == report.totals.sold
}

spec fn counted(lines: [Line], status: Status) -> Int {
  lines.sum(line => if line.status == status { line.count } else { 0 })
}

proof fn statuses_cover(rows: [(Text, Lot)], harvest_id: Text) {
  claim rows.sum(((_, lot)) => if lot.harvest == harvest_id { lot.count } else { 0 })
    == oysters(rows, harvest_id, :held)
      + oysters(rows, harvest_id, :in_transit)
      + oysters(rows, harvest_id, :sold)
      + oysters(rows, harvest_id, :destroyed)
}

pub proof fn same_rows_in_any_order(a: [(Text, Lot)], b: [(Text, Lot)]) {
  require a.all_distinct(row => row.0), b.all_distinct(row => row.0)
  require every row in a { b.has(row) }, every row in b { a.has(row) }
  claim is_permutation(a, b)
}
