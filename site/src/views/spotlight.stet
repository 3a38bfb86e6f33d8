// The match that's waiting for a key, or else the current entry's family.
import ../rules/matching { Match }
import ../rules/records { Record, number }
import ../state/browsing
import ../state/deciding
import ../state/store
import ./family_card { FamilyCard }
import ./key_button { KeyButton }

pub view Spotlight() {
  record =
    store.survey.records.get(deciding.asked?.entry else browsing.current else return) else return

  <div class="spotlight" class.asking={deciding.asked is not none}>
    <div aria-live="polite">
      if deciding.asked is some(asked) {
        <Question asked={asked} record={record}/>
      } else {
        <Settled record={record}/>
      }
    </div>
    if store.survey.family_of(record.id) is some(family) {
      <FamilyCard family={family} current={record.id}/>
    }
    <div class="buttons">
      if deciding.index is some(at) {
        <KeyButton command={:accept} label="Accept" class="primary"/>
        <KeyButton command={:reject} label="Reject"/>
        <KeyButton command={:next_match} label="Next" class="ghost"/>
        <small class="count">"{at + 1} of {store.survey.matches.size}"</small>
      } else if deciding.last_decision is not none {
        <KeyButton command={:undo_match} label="Undo this match"/>
      }
    </div>
  </div>
}

view Question(asked: Match, record: Record) {
  strength = if asked.evidence.is_likely() { "Likely" } else { "Possible" }

  // Someone in the habit of Enter and then Alt+A has to see that this isn't about her last line.
  if browsing.current is some(id) and asked.anchor != id and not asked.members.has(id) {
    <span class="badge warning">"an earlier entry"</span>
  }
  <p class="eyebrow">"{strength} match · {number(record.id)} · {record.place.reference()}"</p>
  <p class="subject">{record.sentence()}</p>
  <p class="reasons">
    {asked.evidence.reasons.join(" · ")}
    if asked.members.size > 1 {
      " · takes {(asked.members.size - 1).with_noun("accepted entry", "accepted entries")} with it"
    }
  </p>
}

view Settled(record: Record) {
  <p class="eyebrow">"Nothing to decide · {number(record.id)} · {record.place.reference()}"</p>
  <p class="subject">{record.sentence()}</p>
  <p class="reasons">
    if record.is_struck {
      "It's struck out, so it's in no family."
    } else if deciding.last_decision is some(decision) {
      "{decision.summary()}."
    } else if record.problem is some(problem) {
      {problem.advice}
    } else {
      "It starts a family of its own."
    }
  </p>
}
