// The gaps that are shown, once she has given her own surnames. Nothing else is narrowed: no
// search, family or export is worked out from this.
import ./names { Name, are_alike }
import ./recheck { Recheck }
import ./survey { Survey }

// `open` has pages to recheck, and `waiting` is to watch for. `unmatched` has the surnames that
// match no family.
pub data Shortlist {
  open: List<Recheck>,
  waiting: List<Recheck>,
  hidden_open: Int,
  hidden_waiting: Int,
  unmatched: List<Text>,
}

spec fn is_shown(it: Recheck, surnames: [Text]) -> Bool {
  surnames.is_empty() or any given in surnames {
    are_alike(names.surname(given), names.surname(it.gap.parents.surname))
  }
}

pub fn Shortlist.new(survey: Survey, surnames: [Text]) -> Shortlist {
  spec all = survey.rechecks
  spec hers = all.filter(it => is_shown(it, surnames))
  claim result.open == hers.filter(it => it.status() == :open)
  claim result.waiting == hers.filter(it => it.status() == :not_transcribed)

  // Each gap that's left to look for is either shown or counted as hidden.
  claim result.open.size + result.hidden_open == all.count(it => it.status() == :open)
  claim result.waiting.size + result.hidden_waiting
    == all.count(it => it.status() == :not_transcribed)

  mine = surnames.map(given => names.surname(given))
  shown = survey.rechecks.filter(it => mine.is_empty() or is_among(it.gap.parents.surname, mine))
  prove every it in all {
    (mine.is_empty() or is_among(it.gap.parents.surname, mine)) == is_shown(it, surnames)
  }

  prove shown == hers
  open = shown.filter(it => it.status() == :open)
  waiting = shown.filter(it => it.status() == :not_transcribed)
  Shortlist {
    open,
    waiting,
    hidden_open: survey.rechecks.count(it => it.status() == :open) - open.size,
    hidden_waiting: survey.rechecks.count(it => it.status() == :not_transcribed) - waiting.size,
    unmatched: mine
      .filter(name => not survey.families.any(it => are_alike(name, it.surname)))
      .map(name => name.written),
  }
}

fn is_among(written: Str, mine: [Name]) -> Bool {
  claim result == any it in mine { are_alike(it, names.surname(written)) }

  surname = names.surname(written)
  mine.any(it => are_alike(it, surname))
}

// What the surnames hide, and any that match nobody.
pub fn Shortlist.sentence(self) -> Text {
  var text = "{@hidden_open.with_noun("gap", "gaps")} hidden"
  if @hidden_waiting > 0 { text.add(", and {@hidden_waiting} more to watch for") }
  match @unmatched {
    [] => "{text}."
    [only] => "{text}. {only} matches no family."
    else => "{text}. {@unmatched.join(", ")} match no family."
  }
}
