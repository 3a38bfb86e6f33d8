// Which entries are together. The matcher can propose any join, but only this file makes one, so
// no guess can overrule a decision.
import ./marks { Decision, Verdict }

// Two entries are together when they have the same label.
pub type Grouping { pub readonly labels: List<Size>, pub readonly decisions: List<Decision> }
  claim every decision in @decisions { is_sound(decision, @labels.size) }
  // A rejected pair is never together, even by way of other entries.
  claim keeps_apart(@labels, @decisions)
  // An accepted pair is always together, unless that would bring a rejected pair together.
  claim every decision in @decisions { is_honored(decision, @labels, @decisions) }

pub fn is_sound(decision: Decision, count: Int) -> Bool {
  decision.entry < count and decision.anchor < count and decision.entry != decision.anchor
}

spec fn keeps_apart(labels: [Size], decisions: [Decision]) -> Bool {
  every it in decisions {
    it.verdict == :accepted or labels[it.entry] != labels[it.anchor]
  }
}

spec fn is_honored(decision: Decision, labels: [Size], decisions: [Decision]) -> Bool {
  decision.verdict == :rejected
    or labels[decision.entry] == labels[decision.anchor]
    or any it in decisions { divides(it, labels, decision.entry, decision.anchor) }
}

// Whether this is a rejection of an entry in a's group and one in b's.
spec fn divides(decision: Decision, labels: [Size], a: Size, b: Size) -> Bool {
  (first, second) = (labels[decision.entry], labels[decision.anchor])
  decision.verdict == :rejected
    and ((first == labels[a] and second == labels[b])
      or (first == labels[b] and second == labels[a]))
}

// Whether each two entries that are together in `fine` are together in `coarse` too.
pub spec fn refines(fine: [Size], coarse: [Size]) -> Bool {
  fine.size == coarse.size and every a in 0..fine.size {
    every b in 0..fine.size { fine[a] != fine[b] or coarse[a] == coarse[b] }
  }
}

// Whether these labels put together each pair that was accepted, or keep apart each that wasn't.
pub spec fn obeys(labels: [Size], decisions: [Decision], verdict: Verdict) -> Bool {
  every it in decisions {
    if it.verdict == verdict and is_sound(it, labels.size) {
      (labels[it.entry] == labels[it.anchor]) == (verdict == :accepted)
    }
  }
}

// Whether there's any way to group `count` entries that obeys every decision.
pub spec fn are_consistent(decisions: [Decision], count: Int) -> Bool {
  any labels: List<Size> {
    labels.size == count
      and obeys(labels, decisions, :accepted)
      and obeys(labels, decisions, :rejected)
  }
}

// Groups `count` entries by the accepted matches alone.
pub fn Grouping.new(count: Size, all_decisions: [Decision]) -> Grouping {
  claim result.labels.size == count
  claim every it in all_decisions { result.decisions.has(it) == is_sound(it, count) }
  claim if are_consistent(all_decisions, count) { obeys(result.labels, all_decisions, :accepted) }

  // It joins no more than it has to.
  claim every other: List<Size> {
    if other.size == count and obeys(other, all_decisions, :accepted) {
      refines(result.labels, other)
    }
  }

  decisions = all_decisions.filter(it => is_sound(it, count))
  var labels = List<Size>.filled_by(count, id => id)
  for decision in decisions {
    invariant labels.size == count and keeps_apart(labels, decisions)
    invariant every other: List<Size> {
      if other.size == count and obeys(other, all_decisions, :accepted) { refines(labels, other) }
    }

    (entry, anchor) = (decision.entry, decision.anchor)
    if decision.verdict == :accepted and not is_barred(labels, decisions, entry, anchor) {
      labels = merged(labels, entry, anchor)
    }
  }

  Grouping { labels, decisions }
}

// Puts two entries' groups together. Returns false if a rejection stands between them.
pub fn Grouping.join(edit self, a: Size, b: Size) -> Bool {
  require a < @labels.size and b < @labels.size
  claim @labels.size == old @labels.size and @decisions == old @decisions
  claim result == (@labels[a] == @labels[b])

  // It parts no entries, and joins no others.
  claim refines(old @labels, @labels)
  claim every other: List<Size> {
    if refines(old @labels, other) and (not result or other[a] == other[b]) {
      refines(@labels, other)
    }
  }

  if is_barred(@labels, @decisions, a, b) { return false }
  @labels = merged(@labels, a, b)
  true
}

fn is_barred(labels: [Size], decisions: [Decision], a: Size, b: Size) -> Bool {
  proved require a < labels.size and b < labels.size
  proved require every it in decisions { is_sound(it, labels.size) }
  claim result == any it in decisions { divides(it, labels, a, b) }

  decisions.any(it => {
    ends = (labels[it.entry], labels[it.anchor])
    it.verdict == :rejected and (ends == (labels[a], labels[b]) or ends == (labels[b], labels[a]))
  })
}

fn merged(labels: [Size], a: Size, b: Size) -> List<Size> {
  labels.map(label => if label == labels[a] { labels[b] } else { label })
}
