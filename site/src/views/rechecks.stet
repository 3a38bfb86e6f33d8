// The last column: which pages to turn back to, while the book is still here.
import ../state/lists
import ../state/page_choice
import ../state/store
import ./gap_list { GapList }
import ./key_button { KeyButton }
import ./page_list { ChosenPage, PageList }
import ./searches { Searches }

// Both lists are drawn in this one frame, so that its buttons and its box keep the focus when she
// switches between them.
pub view Rechecks() {
  live waiting = lists.shown.waiting
  live is_narrowed = not store.open.surnames.is_empty()

  <header class="counted">
    <h2>"Recheck now"</h2>
    match lists.showing {
      :by_gap => {
        <p>{lists.open.size.with_noun("gap", "gaps")}</p>
        if lists.open.size > 1 {
          <KeyButton command={:next_recheck} label="Next gap" class="ghost next"/>
        }
      }
      :by_page => <p>{page_choice.stops.size.with_noun("page", "pages")}</p>
    }
  </header>
  <div class="choices">
    <KeyButton command={:switch_list} label={lists.showing.switch_label} class="ghost"/>
    <KeyButton command={:surnames} label="My surnames" class="ghost"/>
  </div>
  if @is_narrowed {
    <p class="narrowed">
      "Only "<b>{store.open.surnames.join(", ")}</b>": {lists.shown.sentence()}"
    </p>
  }
  if lists.showing == :by_page { <PageList/> }
  <div
    id="rechecks"
    class="scroller {lists.showing.name}"
    tabindex="0"
    role="group"
    aria-label="Pages to recheck"
  >
    match lists.showing {
      :by_gap => <GapList/>
      :by_page => <ChosenPage/>
    }
    if lists.open.is_empty() and @is_narrowed {
      <p class="nothing">"No pages to recheck for these surnames."</p>
    } else if lists.open.is_empty() {
      <p class="nothing">
        "No pages to recheck. A long gap between siblings, or a name given twice, will show here."
      </p>
    }
    if not @waiting.is_empty() {
      <div class="log waiting">
        <h3 class="eyebrow">"Watch for"</h3>
        <ul>
          for at, it in @waiting key at {
            <li>"{it.gap.sought()}. Those years aren't all transcribed yet."</li>
          }
        </ul>
      </div>
    }
    <Searches/>
  </div>
}
