// Works out where every oyster of some harvests is now.
part report_terms

import json { Json }
import server/http
import ./accounts { AccountJson }
import ./lots { HarvestJson }
import ./state { State }
import ./stock { Closure, Lot, Status }

// A report is never cut short or sent in pages, so its routes get more time and memory than others.
pub const limits = http.Options { time_limit: 120s, cpu: 10s, memory: 4 << 30 }

// Whether a report has a line for each lot, or one for the sum of all the lots that are alike but
// for their counts. No split can add to the sums, so it can't make a report too large for memory.
pub type Detail = lots | sums

// A report on more lots than this gives sums, unless it's asked for the lots.
const max_listed_lots = 20_000

pub data WantedReport is http.Query { detail: Detail? }

pub data Report is Json {
  detail: Detail,
  totals: Tally,
  harvests: List<HarvestTally>,
  holders: List<Party>,
  recipients: List<Party>,
  sellers: List<Party>,
}

// `tagged` comes from the tags and the rest from the lots, so a reader can check that they agree.
pub data Tally is Json { tagged: Int, held: Int, in_transit: Int, sold: Int, destroyed: Int }

pub data HarvestTally is Json { harvest: HarvestJson, totals: Tally }

// Someone to contact, with the lots to ask about and how many oysters are in them.
pub data Party is Json { account: AccountJson, count: Int, lots: List<Line> }

// A lot, or with no id, a sum of lots.
pub data Line is Json {
  id: Text?,
  harvest: Text,
  count: Int,
  status: Status,
  holder: Text,
  recipient: Text?,
}

pub fn on_closure(state: State, closure: Closure, wanted: Detail? = none) -> Report {
  claim result.detail == (wanted else result.detail)

  // It has each recalled harvest once, with its own tag, and no others.
  claim every id: Text {
    result.harvests.any(each => each.harvest.id == id) == recalls(state, closure, id)
  }

  claim result.harvests.all_distinct(each => each.harvest.id)
  claim every each in result.harvests { is_saved_tag(state, each.harvest) }

  // Whoever holds a recalled lot is named, along with that lot, and so is any dealer that it's on
  // its way to, and whoever sold one.
  claim every id: Text {
    if state.lots.row(id) is some(lot) and recalls(state, closure, lot.harvest) {
      is_named(result, id, lot)
    }
  }

  // Nobody is named for anything else.
  claim every party in result.holders + result.recipients + result.sellers {
    every line in party.lots {
      is_saved(state, result.detail, line) and recalls(state, closure, line.harvest)
    }
  }

  claim has_each_in_their_part(result)

  // Each list has a person once, with their contact, each of their lots once, and those lots' sum.
  claim is_roll(state, result.holders)
  claim is_roll(state, result.recipients)
  claim is_roll(state, result.sellers)

  // Each lot is counted once, under its own status, so the totals add up to what was tagged.
  claim every each in result.harvests { is_tally_of(state, each.harvest.id, each.totals) }
  claim is_total_of(result.harvests, result.totals)
  claim if state.is_balanced() { adds_up(result.totals) }

  // The people's counts agree with those totals.
  claim people_add_up(result)

  on_harvests(state, state.recalled_by(closure), wanted)
}

pub fn on_harvests(state: State, harvest_ids: [Text], wanted: Detail? = none) -> Report {
  proved require harvest_ids.all_distinct(id => id)
  claim result.detail == (wanted else result.detail)
  claim result.harvests.map(each => each.harvest.id) == harvest_ids
  claim every each in result.harvests { is_saved_tag(state, each.harvest) }
  claim every id: Text {
    if state.lots.row(id) is some(lot) and harvest_ids.has(lot.harvest) {
      is_named(result, id, lot)
    }
  }

  claim every party in result.holders + result.recipients + result.sellers {
    every line in party.lots {
      is_saved(state, result.detail, line) and harvest_ids.has(line.harvest)
    }
  }

  claim has_each_in_their_part(result)
  claim is_roll(state, result.holders)
  claim is_roll(state, result.recipients)
  claim is_roll(state, result.sellers)
  claim every each in result.harvests { is_tally_of(state, each.harvest.id, each.totals) }
  claim is_total_of(result.harvests, result.totals)
  claim if state.is_balanced() { adds_up(result.totals) }
  claim people_add_up(result)

  detail = wanted else usual_detail(state, harvest_ids)
  var lines = List<Line>(), harvests = List<HarvestTally>()
  for done, id in harvest_ids {
    invariant are_lots_of(state, harvest_ids[..done], detail, lines)
    invariant lines.all_distinct(line => subject(line))
    invariant counted(lines, :held) == harvests.sum(each => each.totals.held)
    invariant counted(lines, :in_transit) == harvests.sum(each => each.totals.in_transit)
    invariant counted(lines, :sold) == harvests.sum(each => each.totals.sold)
    invariant if state.is_balanced() {
      every each in harvests { adds_up(each.totals) }
    }

    harvest = state.harvests.get(id) else panic("the ids are of saved harvests")
    own_lines = if detail is :lots { lines_of(state, id) } else { sums_of(state, id) }
    totals = tally(harvest.count, own_lines)
    proof statuses_cover(state.lots.entries(), id)
    harvests.push(HarvestTally { harvest: lots.show_harvest(id, harvest), totals })
    lines.append(own_lines)
  }

  Report {
    detail,
    totals: total(harvests),
    harvests,
    holders: parties(state, lines, :holder),
    recipients: parties(state, lines, :recipient),
    sellers: parties(state, lines, :seller),
  }
}

fn usual_detail(state: State, harvest_ids: [Text]) -> Detail {
  var lot_count = 0
  for id in harvest_ids {
    lot_count += state.lots.count_by(it => it.harvest, id)
    if lot_count > max_listed_lots { return :sums }
  }

  :lots
}

fn lines_of(state: State, harvest_id: Str) -> List<Line> {
  claim every line in result { is_saved(state, :lots, line) and line.harvest == harvest_id }
  claim result.all_distinct(line => subject(line))
  claim every id: Text {
    if state.lots.row(id) is some(lot) and lot.harvest == harvest_id {
      any line in result { stands_for(line, id, lot) }
    }
  }

  claim every status: Status {
    result.sum(line => if line.status == status { line.count } else { 0 })
      == oysters(state.lots.entries(), harvest_id, status)
  }

  rows = state.lots.all_with_key(it => it.harvest, harvest_id).to_list()
  spec wanted = state.lots.entries().filter(((_, lot)) => lot.harvest == harvest_id)
  prove rows.all_distinct(row => row.0)
  prove wanted.all_distinct(row => row.0)
  prove every row in rows { wanted.has(row) }
  prove every row in wanted { rows.has(row) }
  proof same_rows_in_any_order(rows, wanted)
  rows.map(((id, lot)) => line_for(id, lot))
}

fn line_for(id: Str, lot: Lot) -> Line {
  Lot { harvest, count, status, holder, recipient, .. } = lot
  Line { id, harvest, count, status, holder, recipient }
}

// All that a report says of a lot, but for its id and its count.
data Kind { harvest: Text, status: Status, holder: Text, recipient: Text? }

fn kind_of(lot: Lot) -> Kind {
  Kind { harvest: lot.harvest, status: lot.status, holder: lot.holder, recipient: lot.recipient }
}

fn sums_of(state: State, harvest_id: Str) -> List<Line> {
  claim every line in result { is_saved(state, :sums, line) and line.harvest == harvest_id }
  claim result.all_distinct(line => subject(line))
  claim every id: Text {
    if state.lots.row(id) is some(lot) and lot.harvest == harvest_id {
      any line in result { stands_for(line, id, lot) }
    }
  }

  claim every status: Status {
    result.sum(line => if line.status == status { line.count } else { 0 })
      == oysters(state.lots.entries(), harvest_id, status)
  }

  counts = counts_by_kind(state, harvest_id)
  sums = counts.map((kind, count) => sum_for(kind, count))
  prove every kind, count in counts { sums.has(sum_for(kind, count)) }
  prove every status: Status { counted(sums, status) == with_status(counts, status) }
  prove every id: Text {
    if state.lots.row(id) is some(lot) and lot.harvest == harvest_id {
      counts.get(kind_of(lot)) is some(count) and sums.has(sum_for(kind_of(lot), count))
    }
  }

  sums
}

fn sum_for(kind: Kind, count: Int) -> Line {
  Kind { harvest, status, holder, recipient } = kind
  Line { id: none, harvest, count, status, holder, recipient }
}

// It holds only one lot at a time.
fn counts_by_kind(state: State, harvest_id: Str) -> Map<Kind, Int> {
  spec rows = state.lots.entries().filter(((_, lot)) => lot.harvest == harvest_id)
  claim are_counts_of(rows, result)
  claim every id: Text {
    if state.lots.row(id) is some(lot) and lot.harvest == harvest_id { result.has(kind_of(lot)) }
  }

  claim every status: Status {
    with_status(result, status) == oysters(state.lots.entries(), harvest_id, status)
  }

  var counts = Map<Kind, Int>()
  spec var seen: [(Text, Lot)] = []
  for row in state.lots.all_with_key(it => it.harvest, harvest_id) {
    invariant is_walk_of_harvest(state, harvest_id, seen, _rest.rows_left())
    invariant are_counts_of(seen, counts)

    (id, lot) = (row.key(), row.value())
    counts.get_or_insert(kind_of(lot), 0) += lot.count
    spec seen = seen + [(id, lot)]
  }

  prove rows.all_distinct(row => row.0)
  prove every row in rows { seen.has(row) }
  proof same_rows_in_any_order(seen, rows)
  counts
}

fn tally(tagged: Int, lines: [Line]) -> Tally {
  Tally {
    tagged,
    held: count_with(lines, :held),
    in_transit: count_with(lines, :in_transit),
    sold: count_with(lines, :sold),
    destroyed: count_with(lines, :destroyed),
  }
}

fn total(harvests: [HarvestTally]) -> Tally {
  claim is_total_of(harvests, result)
  claim if every each in harvests { adds_up(each.totals) } { adds_up(result) }

  Tally {
    tagged: harvests.sum(each => each.totals.tagged),
    held: harvests.sum(each => each.totals.held),
    in_transit: harvests.sum(each => each.totals.in_transit),
    sold: harvests.sum(each => each.totals.sold),
    destroyed: harvests.sum(each => each.totals.destroyed),
  }
}

fn count_with(lines: [Line], status: Status) -> Int {
  lines.sum(line => if line.status == status { line.count } else { 0 })
}

// Why someone is in a report. A lot in transit may be at either end, so both are named.
type Part = holder | recipient | seller

fn Line.party(self, part: Part) -> Text? {
  match part {
    :holder => if @status is :held | :in_transit { @holder } else { none }
    :recipient => @recipient
    :seller => if @status is :sold { @holder } else { none }
  }
}

fn parties(state: State, lines: [Line], part: Part) -> List<Party> {
  claim every line in lines {
    if line.party(part) is some(id) { names(result, id, line) }
  }

  claim every party in result {
    party.lots.size > 0
      and every line in party.lots { lines.has(line) and line.party(part) == party.account.id }
  }

  claim if lines.all_distinct(line => subject(line)) { is_roll(state, result) }
  claim result.sum(party => party.count)
    == lines.sum(line => if line.party(part) is none { 0 } else { line.count })

  var groups = Map<Text, List<Line>>()
  for done, line in lines {
    invariant every earlier in lines[..done] {
      if earlier.party(part) is some(id) { groups.get(id) is some(group) and group.has(earlier) }
    }

    invariant every id, group in groups {
      group.size > 0 and every each in group { lines.has(each) and each.party(part) == id }
    }

    invariant every id, group in groups {
      group == lines[..done].filter(each => each.party(part) == id)
    }

    invariant groups.entry_list().sum(entry => entry.value.sum(each => each.count))
      == lines[..done].sum(each => if each.party(part) is none { 0 } else { each.count })

    if line.party(part) is some(id) { groups.get_or_insert(id, []).push(line) }
  }

  groups.map((id, own_lines) => {
    account = state.accounts.get(id) else panic("an account is never removed")
    count = own_lines.sum(line => line.count)
    Party { account: accounts.show(id, account), count, lots: own_lines }
  })
}
