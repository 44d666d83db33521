// A set of seals and records, such as those that a tab shows or those that the browser holds.
import ./chambers { Chamber }
import ./judgment { is_sure }
import ./plan { Plan }
import ./round { Round }

// `sealed` has the plain seals, and `records` the size of each chamber's smallest sure plan so far.
pub data Honors { sealed: List<Chamber> = [], records: Map<Chamber, Int> = Map() }

// To have a record is to have a gold seal, so it counts as a seal too.
pub fn Honors.has_seal(self, chamber: Chamber) -> Bool {
  @sealed.has(chamber) or @records.has(chamber)
}

// Whether a chamber has a record of this size, or a smaller one.
pub fn Honors.has_record(self, chamber: Chamber, size: Int) -> Bool {
  @records.get(chamber) is some(record) and record <= size
}

// A proof seals its own chamber. No other gains a seal, or loses one.
pub fn Honors.add_seal(edit self, round: Round) {
  proved require round.ending?.verdict == :proved
  claim every chamber: Chamber {
    @sealed.has(chamber) == (chamber == round.notebook.chamber or (old @sealed).has(chamber))
  }

  claim identical(@records, old @records)

  if not @sealed.has(round.notebook.chamber) { @sealed.push(round.notebook.chamber) }
}

// A sure plan gives its own chamber a record, or lowers the one that it has.
pub fn Honors.add_record(edit self, plan: Plan) {
  proved require is_sure(plan)
  claim @records.get(plan.chamber) is some(record)
    and record <= plan.size()
    and (record == plan.size() or record == (old @records).get(plan.chamber))
  claim every chamber, record in old @records {
    @records.get(chamber) is some(now) and now <= record
  }

  claim every chamber: Chamber {
    chamber == plan.chamber or @records.get(chamber) == (old @records).get(chamber)
  }

  claim @sealed == old @sealed

  @records[plan.chamber] = min(plan.size(), @records.get(plan.chamber) else plan.size())
}

// Whether it has all that `other` shows.
pub fn Honors.covers(self, other: Honors) -> Bool {
  other.sealed.all(chamber => @has_seal(chamber))
    and other.records.all((chamber, size) => @has_record(chamber, size))
}

pub fn Honors.merged(self, other: Honors) -> Honors {
  // Nothing is lost, and nothing is made up.
  claim every chamber: Chamber {
    result.sealed.has(chamber) == (@sealed.has(chamber) or other.sealed.has(chamber))
  }

  claim every chamber: Chamber {
    result.records.get(chamber) == match (@records.get(chamber), other.records.get(chamber)) {
      (some(own), some(theirs)) => some(min(own, theirs))
      (only, none) | (none, only) => only
    }
  }

  claim result.covers(self) and result.covers(other)

  var records = copy @records
  for chamber, size in other.records {
    records[chamber] = min(size, @records.get(chamber) else size)
  }

  Honors { sealed: @sealed + other.sealed.filter(chamber => not @sealed.has(chamber)), records }
}
