// "Recheck now" by page: the pages to open, and everyone who's sought on the chosen one.
import ../rules/by_page { Stop }
import ../rules/couple { Couple }
import ../rules/place { PageId, Pages }
import ../rules/recheck { Recheck }
import ../state/page_choice
import ../state/store
import ./books { Books }
import ./key_button { KeyButton }
import ./scrolling { show_in_box }

// No more gaps than this are sure to be in sight on a laptop.
const most_in_sight = 10

pub view PageList() {
  live chosen: List<Pages> = if page_choice.current is some(at) { [Pages.of_one(at)] } else { [] }

  task follow_chosen {
    restart on page_choice.current, store.open.surnames

    Window.scroll("rechecks", 0, 0)
    await next_draw()
    show_in_box(".overview .current", ".overview", :center)
    show_in_box(".overview [aria-current=true]", ".overview", :center)
  }

  <div class="overview"><Books chosen={@chosen} is_one_page/></div>
  if page_choice.stops.is_empty() { return }
  <ul class="overview stops" aria-label="Pages, with their numbers of gaps">
    for at, stop in page_choice.stops { <StopButton stop={stop} at={at}/> }
  </ul>
  <div class="steps">
    <KeyButton command={:previous_page} label="Before" class="ghost"/>
    <KeyButton command={:next_recheck} label="Next page" class="ghost"/>
    <KeyButton command={:busiest_page} label="Most gaps" class="ghost"/>
  </div>
}

view StopButton(stop: Stop, at: Size) {
  <li>
    // Keys do this, so Tab needn't stop at every page.
    <button
      class="plain stop"
      aria-label="{stop.at.reference()}, {stop.gaps.with_noun("gap", "gaps")}"
      aria-current={page_choice.current == stop.at}
      tabindex="-1"
      on.mousedown={event.prevent_default()}
      on.click={page_choice.choose(at)}
    >
      "{stop.at.reference()} "<b>"{stop.gaps}"</b>
    </button>
  </li>
}

pub view ChosenPage() {
  at = page_choice.current else return

  <article class="chosen-page" aria-label="Chosen page">
    <div class="title">
      <h3>{at.reference()}</h3>
      <small>{page_choice.gaps.size.with_noun("gap", "gaps")}</small>
      if page_choice.gaps.size > most_in_sight {
        <KeyButton command={:scroll_down} label="More" class="ghost"/>
      }
    </div>
    <ul>
      for n, it in page_choice.gaps key n { <Wanted recheck={it} at={at}/> }
    </ul>
    <div class="marks">
      <p class="eyebrow">"Found none?"</p>
      <KeyButton command={:searched_once} label="Once"/>
      <KeyButton command={:searched_twice} label="Twice"/>
      <KeyButton command={:turn_there} label="Found one? Turn there" class="ghost there"/>
    </div>
  </article>
}

view Wanted(recheck: Recheck, at: PageId) {
  gap = recheck.gap
  parents = Couple { ..gap.parents, surname: "" }.title().trim()

  <li class="wanted">
    <p class="who"><b>{gap.parents.surname}</b>" {parents}"</p>
    <p class="what">"{gap.missing_kind().label} of {gap.child() else "a child"}, {gap.years()}"</p>
    if recheck.was_searched(at) {
      <p class="looks once">"searched once"</p>
    } else {
      <p class="looks">"not yet searched"</p>
    }
  </li>
}
