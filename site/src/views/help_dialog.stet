import widgets/dialog
import widgets/shortcuts
import ../state/commands

// The tests type these in order, so each is known to work.
const examples: List<(Text, Text)> = [
  ("v1 p14 1762", "The volume, page and year. Each carries forward, and can begin any line."),
  ("b", "The register, which carries forward too: b baptisms, m marriages, d burials."),
  (
    "3apr John s Wm + Mary Hartley, weaver",
    "A son, or with d a daughter. A remark follows a comma.",
  ),
  (`17 Ann d Tho + " "`, "A ditto copies that name from above. A day alone is in the same month."),
  (`17 Ruth d "`, "One ditto stands for both parents."),
  ("1_may Jas s Wm Gr*wood", "One illegible letter or figure, and several."),
  ("9.6 Joan? d Ellen Lumb", "A doubtful reading, which is matched more loosely. 9.6 is 9 June."),
  ("m 20jun Wm Holt + Mary Sugden", "A marriage."),
  (
    "d 2jul Mary w Wm Holt 64y",
    "A wife's burial. Use wid for a widow, and inf as an infant's age.",
  ),
  ("v1", "A volume alone goes to its last transcribed page, as after a recheck."),
  ("nil p12-15 twice any Hartley", "A fruitless search. Leave out “twice” if you looked once."),
]

pub view HelpDialog(on.close) {
  <dialog.Dialog aria-label="Shorthand and keys" class="roomy" on.close={on.close()}>
    <div class="halves" tabindex="-1" autofocus>
      <div>
        <h2>"Shorthand"</h2>
        <dl class="examples">
          for (typed, meaning) in examples key typed {
            <dt>{typed}</dt>
            <dd>{meaning}</dd>
          }
        </dl>
      </div>
      <div class="keys">
        <h2>"Keys"</h2>
        <shortcuts.Sheet commands={commands.listed}/>
        <button on.click={on.close()}>"Close"</button>
      </div>
    </div>
  </dialog.Dialog>
}
