// "Recheck now" by gap: a card for each, with its pages.
import ../rules/gaps { Gap }
import ../rules/place { references }
import ../rules/recheck { Recheck }
import ../state/gap_choice
import ../state/lists
import ../state/searching
import ../state/store
import ./books { Books }
import ./key_button { KeyButton }
import ./scrolling { show_in_box }

pub view GapList() {
  var last_shown: Gap? = none

  // Alt+O and Alt+T mark the chosen gap, so another one is always brought into sight. The same one
  // is followed as it moves or loses pages, unless she's busy with a search further down.
  task follow_chosen {
    restart on gap_choice.index, gap_choice.current

    await next_draw()
    if gap_choice.current?.gap != @last_shown or searching.picked is none { show_chosen() }
    @last_shown = gap_choice.current?.gap
  }

  <Books chosen={gap_choice.current?.open else []}/>
  for at, it in lists.open key at row_height 100 { <GapCard recheck={it} at={at}/> }
}

fn show_chosen() {
  if gap_choice.current is none { return }

  // Only the rows that are nearly in sight are drawn.
  is_drawn = show_in_box("#rechecks .spaced:has(> [aria-current=true])", "#rechecks", :nearest_edge)
  if not is_drawn { Window.scroll_to_row("rechecks", "{gap_choice.index}", 0.0) }
}

view GapCard(recheck: Recheck, at: Size) {
  is_current = at == gap_choice.index

  <div class="spaced">
    <article class="gap-card" aria-current={is_current}>
      <h3>
        <button
          class="plain choose"
          on.mousedown={event.prevent_default()}
          on.click={gap_choice.choose(at)}
        >
          {references(recheck.open)}
        </button>
      </h3>
      <p class="sought">{recheck.gap.sought()}</p>
      <p class="why">{store.survey.explain(recheck)}</p>
      if is_current {
        <div class="buttons">
          <p class="eyebrow">"Found nothing? Mark it searched:"</p>
          <KeyButton command={:searched_once} label="Once"/>
          <KeyButton command={:searched_twice} label="Twice"/>
          <KeyButton command={:turn_there} label="Found one? Turn there" class="ghost there"/>
        </div>
      }
    </article>
  </div>
}
