// What has to be true of the families, however names are matched. Only claims use this file.
import ./family { Family }
import ./grouping { are_consistent, obeys }
import ./marks { Decision }
import ./matching { Match }
import ./records { Record }

// No family has both entries of a rejected match.
pub spec fn parts_rejected(families: [Family], decisions: [Decision]) -> Bool {
  every it in decisions {
    if it.verdict == :rejected and it.entry != it.anchor {
      not are_together(families, it.entry, it.anchor)
    }
  }
}

// Each entry that can be matched is in one family, once, and no other entry is in any.
pub spec fn houses_each_once(families: [Family], records: [Record]) -> Bool {
  every id: Size {
    homes(families, id) == (if is_matchable(records, id) { 1 } else { 0 })
  }
}

// Both entries of an accepted match are in one family, unless the decisions contradict each other.
pub spec fn joins_accepted(families: [Family], records: [Record], decisions: [Decision]) -> Bool {
  not are_consistent(decisions, records.size) or every it in decisions {
    is_standing = is_matchable(records, it.entry) and is_matchable(records, it.anchor)
    if it.verdict == :accepted and is_standing { are_together(families, it.entry, it.anchor) }
  }
}

// So are both entries of a match that she's asked about.
pub spec fn joins_suggested(families: [Family], matches: [Match]) -> Bool {
  every it in matches { are_together(families, it.entry, it.anchor) }
}

// Entries only share a family through a chain of such matches. That is, there's no way to label the
// entries that splits a family without splitting one of the matches.
pub spec fn joins_no_others(
  families: [Family],
  records: [Record],
  decisions: [Decision],
  matches: [Match],
) -> Bool {
  every labels: List<Size> {
    is_labeling = labels.size == records.size
    if is_labeling and obeys(labels, decisions, :accepted) and follows(labels, matches) {
      every it in families { is_whole(it, labels) }
    }
  }
}

pub spec fn is_matchable(records: [Record], id: Size) -> Bool {
  id < records.size and not records[id].is_struck and records[id].people is not none
}

// How many times the families list this entry.
pub spec fn homes(families: [Family], id: Size) -> Int {
  families.sum(it => it.members.count_of(id))
}

pub spec fn follows(labels: [Size], matches: [Match]) -> Bool {
  every it in matches { labels.get(it.entry) == labels.get(it.anchor) }
}

spec fn are_together(families: [Family], a: Size, b: Size) -> Bool {
  any it in families { it.members.has(a) and it.members.has(b) }
}

spec fn is_whole(family: Family, labels: [Size]) -> Bool {
  every a in family.members {
    every b in family.members { labels.get(a) == labels.get(b) }
  }
}
