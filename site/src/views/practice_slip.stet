import ../rules/practice { exercises }
import ../state/store

pub view PracticeSlip() {
  if not store.is_sample { return }

  at = practice.next(store.survey.records) else return

  <aside class="slip" aria-label="Practice">
    <p class="eyebrow">"Try it, {at + 1} of {exercises.size}. {exercises[at].lesson}"</p>
    <p class="hand">{exercises[at].register}</p>
    <p class="how">"Type " <samp>{exercises[at].shorthand}</samp> " and press Enter."</p>
  </aside>
}
