// Every fruitless search, including those that are struck out.
import ../rules/marks { Search }
import ../rules/scope
import ../state/searching
import ../state/store
import ./key_button { KeyButton }

pub view Searches() {
  if store.survey.searches.is_empty() { return }

  <div class="log fruitless">
    <div class="heading">
      <h3 class="eyebrow">"Fruitless searches"</h3>
      <KeyButton command={:search_above} label="Pick one" class="ghost"/>
    </div>
    <ul>
      for at, search in store.survey.searches key at { <SearchRow search={search} at={at}/> }
    </ul>
  </div>
}

view SearchRow(search: Search, at: Size) {
  is_picked = searching.picked == at

  <li id="search-{at}" aria-current={is_picked}>
    // Keys do this, so Tab needn't stop at every row.
    <button
      class="plain pick"
      class.crossed={search.is_struck}
      tabindex="-1"
      on.mousedown={event.prevent_default()}
      on.click={searching.pick(at)}
    >
      {search.summary()}
    </button>
    if search.is_struck { <small class="flag">"struck out"</small> }
    if is_picked {
      families = store.survey.families
      <p class="whom">{scope.of(search, families).sentence(families)}</p>
      <KeyButton
        command={:strike_search}
        label={if search.is_struck { "Restore search" } else { "Strike out search" }}
      />
    }
  </li>
}
