// The last column: which pages to turn back to, while the book is still here.
import browser
import ../rules/marks { references }
import ../rules/recheck { Recheck }
import ../state/paging
import ../state/rechecking
import ../state/searching
import ../state/store
import ./books { Books }
import ./key_button { KeyButton }
import ./page_list { ChosenPage, PageList }
import ./searches { Searches }

pub view Rechecks() {
  live waiting = rechecking.shown.waiting
  live is_narrowed = not store.open.surnames.is_empty()

  task follow_choice {
    run while not paging.is_by_page
    restart on rechecking.current?.gap

    await next_draw()
    show_chosen()
  }

  // It's kept in sight as it moves or is searched, unless she's busy with a search further down.
  task follow_changes {
    run while not paging.is_by_page
    restart on rechecking.position, rechecking.current

    await next_draw()
    if searching.picked is none { show_chosen() }
  }

  <header class="counted">
    <h2>"Recheck now"</h2>
    if paging.is_by_page {
      <p>{paging.stops.size.with_noun("page", "pages")}</p>
    } else {
      <p>{rechecking.open.size.with_noun("gap", "gaps")}</p>
      if rechecking.open.size > 1 {
        <KeyButton command={:next_gap} label="Next gap" class="ghost next"/>
      }
    }
  </header>
  <div class="choices">
    <KeyButton
      command={:switch_list}
      label={if paging.is_by_page { "By gap" } else { "By page" }}
      class="ghost"
    />
    <KeyButton command={:surnames} label="My surnames" class="ghost"/>
  </div>
  if @is_narrowed {
    <p class="narrowed">
      "Only "<b>{store.open.surnames.join(", ")}</b>": {rechecking.shown.sentence()}"
    </p>
  }
  if paging.is_by_page { <PageList/> }
  <div
    id="errands"
    class="scroller"
    class.by-page={paging.is_by_page}
    tabindex="0"
    role="group"
    aria-label="Pages to recheck"
  >
    if paging.is_by_page {
      <ChosenPage/>
    } else {
      <Books/>
      for at, it in rechecking.open key at row_height 100 { <Errand recheck={it} at={at}/> }
    }
    if rechecking.open.is_empty() and @is_narrowed {
      <p class="nothing">"No pages to recheck for these surnames."</p>
    } else if rechecking.open.is_empty() {
      <p class="nothing">
        "No pages to recheck. A long gap between siblings, or a name given twice, will show here."
      </p>
    }
    if not @waiting.is_empty() {
      <div class="log waiting">
        <h3 class="eyebrow">"Watch for"</h3>
        <ul>
          for at, it in @waiting key at {
            <li>"{it.gap.sought()}. Those years aren't all transcribed yet."</li>
          }
        </ul>
      </div>
    }
    <Searches/>
  </div>
}

// Only the list scrolls, so the entry line stays in sight in a narrow window.
fn show_chosen() {
  if rechecking.current is none { return }
  row = document.query_selector("#errands .spaced:has(> [aria-current=true])")
    else return Window.scroll_to_row("errands", "{rechecking.position}", 0.0)

  box = row.closest("#errands") else panic("a gap is always drawn in the list")
  (inner, outer) = (row.get_bounding_client_rect(), box.get_bounding_client_rect())
  box.scroll_by(top: min(inner.top - outer.top, max(inner.bottom - outer.bottom, 0.0)))
}

view Errand(recheck: Recheck, at: Size) {
  is_current = at == rechecking.position

  <div class="spaced">
    <article class="errand" aria-current={is_current}>
      <h3>
        <button
          class="plain choose"
          on.mousedown={event.prevent_default()}
          on.click={rechecking.choose(at)}
        >
          {references(recheck.open)}
        </button>
      </h3>
      <p class="sought">{recheck.gap.sought()}</p>
      <p class="why">{store.survey.explain(recheck)}</p>
      if is_current {
        <div class="buttons">
          <p class="eyebrow">"Found nothing? Mark it searched:"</p>
          <KeyButton command={:searched_once} label="Once"/>
          <KeyButton command={:searched_twice} label="Twice"/>
          <KeyButton command={:turn_there} label="Found one? Turn there" class="ghost there"/>
        </div>
      }
    </article>
  </div>
}
