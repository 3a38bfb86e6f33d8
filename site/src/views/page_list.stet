// "Recheck now" by page: the pages to open, and everyone who's sought on the chosen one.
import browser
import ../rules/by_page { Stop }
import ../rules/couple { Couple }
import ../rules/place { PageId }
import ../rules/recheck { Recheck }
import ../state/paging
import ../state/store
import ./books { Books }
import ./key_button { KeyButton }

// No more gaps than this are sure to be in sight on a laptop.
const most_in_sight = 10

pub view PageList() {
  task follow_chosen {
    restart on paging.current, store.open.surnames

    Window.scroll("errands", 0, 0)
    await next_draw()
    center_in_box(".overview .current")
    center_in_box(".overview [aria-current=true]")
  }

  <div class="overview"><Books/></div>
  if paging.stops.is_empty() { return }
  <ul class="overview stops" aria-label="Pages, with their numbers of gaps">
    for at, stop in paging.stops { <StopButton stop={stop} at={at}/> }
  </ul>
  <div class="moves">
    <KeyButton command={:previous_page} label="Before" class="ghost"/>
    <KeyButton command={:next_gap} label="Next page" class="ghost"/>
    <KeyButton command={:busiest_page} label="Most gaps" class="ghost"/>
  </div>
}

// Only its own box scrolls, so the entry line stays in sight in a narrow window.
fn center_in_box(selector: Str) {
  item = document.query_selector(selector) else return
  box = item.closest(".overview") else return
  (inner, outer) = (item.get_bounding_client_rect(), box.get_bounding_client_rect())
  box.scroll_by(top: inner.top - outer.top - (outer.height - inner.height) / 2.0)
}

view StopButton(stop: Stop, at: Size) {
  <li>
    // Keys do this, so Tab needn't stop at every page.
    <button
      class="plain stop"
      aria-label="{stop.at.reference()}, {stop.gaps.with_noun("gap", "gaps")}"
      aria-current={paging.current == stop.at}
      tabindex="-1"
      on.mousedown={event.prevent_default()}
      on.click={paging.choose(at)}
    >
      "{stop.at.reference()} "<b>"{stop.gaps}"</b>
    </button>
  </li>
}

pub view ChosenPage() {
  at = paging.current else return

  <article class="chosen-page" aria-label="Chosen page">
    <div class="title">
      <h3>{at.reference()}</h3>
      <small>{paging.gaps.size.with_noun("gap", "gaps")}</small>
      if paging.gaps.size > most_in_sight {
        <KeyButton command={:scroll_down} label="More" class="ghost"/>
      }
    </div>
    <ul>
      for n, it in paging.gaps key n { <Wanted recheck={it} at={at}/> }
    </ul>
    <div class="marks">
      <p class="eyebrow">"Found none?"</p>
      <KeyButton command={:searched_once} label="Once"/>
      <KeyButton command={:searched_twice} label="Twice"/>
      <KeyButton command={:turn_there} label="Found one? Turn there" class="ghost there"/>
    </div>
  </article>
}

view Wanted(recheck: Recheck, at: PageId) {
  gap = recheck.gap
  parents = Couple { ..gap.parents, surname: "" }.title().trim()

  <li class="wanted">
    <p class="who"><b>{gap.parents.surname}</b>" {parents}"</p>
    <p class="what">"{gap.missing_kind().label} of {gap.child() else "a child"}, {gap.years()}"</p>
    if recheck.was_searched(at) {
      <p class="looks once">"searched once"</p>
    } else {
      <p class="looks">"not yet searched"</p>
    }
  </li>
}
