import widgets/dialog
import widgets/shortcuts
import ../state/commands

// The tests type these in order, so each is known to work.
const examples: List<(Text, Text)> = [
  ("v1 p14 1762", "The volume, page and year. Each carries forward, and can begin any line."),
  (
    "b",
    "The register, which carries forward too: b baptisms, m marriages, d burials. The word will do.",
  ),
  (
    "3apr John s Wm + Mary Hartley, weaver",
    "A son, or with d a daughter. A remark follows a comma.",
  ),
  (`17 Ann d Tho + " "`, "A ditto copies that name from above. A day alone is in the same month."),
  (`17 Ruth d "`, "One ditto stands for both parents."),
  ("1_may Jas s Wm Gr*wood", "One illegible letter or figure, and several."),
  ("9.6 Joan? d Ellen Lumb", "A doubtful reading, which is matched more loosely. 9.6 is 9 June."),
  (
    "3 Aug. Saml s Robt Clegg",
    "A month may have a full stop. With no day, type it in lower case: aug.",
  ),
  ("m 20jun Wm Holt + Mary Sugden", "A marriage."),
  (
    "d 2jul Mary w Wm Holt 64y",
    "A wife's burial. Use wid for a widow, and inf as an infant's age.",
  ),
  ("v1", "A volume alone goes to its last transcribed page, as after a recheck."),
  ("nil p12-15 twice any Hartley", "A fruitless search. Leave out “twice” if you looked once."),
  (
    "move 4-6 p15 1763",
    "Moves entries 4 to 6, or just one, to any of a volume, a page, a year and a register.",
  ),
]

const rules: List<Text> = [
  "A page leaves a gap when the searches that count for its family come to two. The strip shows it as to recheck while a gap that's shown lists it.",
  "The chosen gap stays chosen as it narrows. When it leaves the list, the next is chosen, or else the first. Undoing a search chooses the gap that comes back.",
  "A gap's Once and Twice count for its family alone, or for nobody if regrouping leaves it unclear whose they were.",
  "By page, Once and Twice mark the chosen page alone, for just the families that it shows then. That's one look for each, and one search to strike out or undo.",
  "The chosen page stays chosen until it leaves the list. Then the next is chosen, or else the first. Choosing or marking it never changes where entries are filed.",
  "Your surnames hide other families' gaps from “Recheck now”, which doesn't count as searching for them. The transcript, the matches, the timelines and the export stay whole.",
  "Turning to the chosen page, or the chosen gap's first, takes the register that the gaps there all want. Where you left off is kept until you return, or type your way to another page.",
  "A nil line counts for each family, now or later, whose surname matches one of its words. With no words, or only “anyone”, it counts for all.",
  "A search that's struck out counts for nobody, but stays in the list and the export.",
  "If you correct a surname or a parent to a different name, that entry and its dittos are matched afresh. The rest of the family stay accepted, and rejections stand.",
  "A blotted month, as in 3j_n or 3._, is unknown. In 3 J_n John, it's a month only if the person has a forename and a surname without it.",
  "Turning to another volume, before its first transcribed page, takes that page's register unless you type one.",
  "A move keeps each entry's number, its words and whatever you leave out, and dittos within the run copy what they did. Searches stay on their pages. To put entries back, move them again.",
  "Correcting a moved entry doesn't move it back. A page or a year in its words only counts if you change it.",
]

pub view HelpDialog(on.close) {
  <dialog.Dialog aria-label="Shorthand and keys" class="roomy" on.close={on.close()}>
    <div class="halves" tabindex="-1" autofocus>
      <div>
        <h2>"Shorthand"</h2>
        <dl class="examples">
          for (typed, meaning) in examples key typed {
            <dt>{typed}</dt>
            <dd>{meaning}</dd>
          }
        </dl>
        <h2>"Rules"</h2>
        <ul class="rules">
          for rule in rules { <li>{rule}</li> }
        </ul>
      </div>
      <div class="keys">
        <h2>"Keys"</h2>
        <shortcuts.Sheet commands={commands.listed}/>
        <button on.click={on.close()}>"Close"</button>
      </div>
    </div>
  </dialog.Dialog>
}
