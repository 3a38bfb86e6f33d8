// The one field that everything is typed in, with what it's taken to mean.
import ../rules/heading { Heading }
import ../rules/records
import ../state/browsing
import ../state/commands
import ../state/desk
import ../state/store
import ./key_button { KeyButton }

const example = "3apr John s Wm + Mary Hartley, weaver"

pub view EntryLine() {
  <form class="entry" class.correcting={desk.correcting is not none} on.submit={desk.enter()}>
    if store.open.left_off is some(left_off) {
      <div class="away">
        <p>"You left off at "<b>{left_off.summary()}</b>"."</p>
        <KeyButton command={:go_back} label="Return"/>
      </div>
    }
    <div class="above">
      <Position position={desk.reading.position}/>
      <p class="notice" role="status">{desk.notice}</p>
    </div>
    <input
      id="line"
      aria-label="Entry"
      aria-describedby="reading"
      placeholder={if store.open.position.volume is none { "v1 p1 1753" } else { example }}
      autofocus
      autocomplete="off"
      autocapitalize="off"
      autocorrect="off"
      spellcheck="false"
      enterkeyhint="enter"
      value={desk.text}
      on.input={desk.set_text(value)}
      on.keydown.up.prevent={commands.run(if event.alt { :scroll_up } else { :entry_above })}
      on.keydown.down.prevent={commands.run(if event.alt { :scroll_down } else { :entry_below })}
      on.keydown.escape={if not event.repeat { commands.run(:give_up) }}
    />
    <p id="reading" class.caution={desk.reading.is_warning}>{desk.reading.message}</p>
    <div class="below">
      if desk.correcting is some(id) {
        <b>"Correcting {records.number(id)}"</b>
        <KeyButton command={:give_up} label="Cancel"/>
      } else if browsing.selected is some(id) {
        <b>"Selected {records.number(id)}"</b>
        <KeyButton command={:correct} label="Correct"/>
        <KeyButton
          command={:strike}
          label={if store.entries[id].is_struck { "Restore" } else { "Strike out" }}
        />
        <KeyButton command={:back} label="Done"/>
      } else {
        <Signs/>
      }
    </div>
  </form>
}

view Signs() {
  <ul class="signs" aria-label="Signs">
    <li><kbd>"\""</kbd>" ditto"</li>
    <li><kbd>"_"</kbd><kbd>"*"</kbd>" illegible"</li>
    <li><kbd>"?"</kbd>" doubtful"</li>
    <li><kbd>"p14"</kbd>" page"</li>
    <li><kbd>"b"</kbd><kbd>"m"</kbd><kbd>"d"</kbd>" register"</li>
  </ul>
}

view Position(position: Heading) {
  <ul class="position kind-{(position.kind else :baptism).name}" aria-label="Carried forward">
    <Part label="vol." number={position.volume}/>
    <Part label="page" number={position.page}/>
    <Part label="year" number={position.year}/>
    <li class="register">{(position.kind else :baptism).plural}</li>
  </ul>
}

view Part(label: Str, number: Int?) {
  <li class.missing={number is none}>
    "{label} "
    <b>
      if number is some(known) { "{known}" } else { "?" }
    </b>
  </li>
}
