// A set of seals and records, such as those that a tab shows or those that the browser holds.
import ./chambers { Chamber }

pub data Honors { sealed: List<Chamber> = [], records: Map<Chamber, Int> = Map() }

// Whether it has all that `other` shows. A record counts as a seal, and as any larger record.
pub fn Honors.covers(self, other: Honors) -> Bool {
  other.sealed.all(chamber => @sealed.has(chamber) or @records.has(chamber))
    and other.records.all((chamber, size) => @records.get(chamber) is some(own) and own <= size)
}

pub fn Honors.merged(self, other: Honors) -> Honors {
  // Nothing is lost, and nothing is made up.
  claim every chamber: Chamber {
    result.sealed.has(chamber) == (@sealed.has(chamber) or other.sealed.has(chamber))
  }

  claim every chamber: Chamber {
    result.records.get(chamber) == match (@records.get(chamber), other.records.get(chamber)) {
      (some(own), some(theirs)) => some(min(own, theirs))
      (only, none) | (none, only) => only
    }
  }

  claim result.covers(self) and result.covers(other)

  var records = copy @records
  for chamber, size in other.records {
    records[chamber] = min(size, @records.get(chamber) else size)
  }

  Honors { sealed: @sealed + other.sealed.filter(chamber => not @sealed.has(chamber)), records }
}
