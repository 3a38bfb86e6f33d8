// Each volume as a strip of its pages.
import ../rules/page_map { Book, Shade }
import ../rules/place { Pages }
import ../state/lists
import ../state/store

// With more pages than this, there's no room to number them.
const most_numbered = 18

// `chosen` has the pages to highlight, which are a gap's or else just one.
pub view Books(chosen: [Pages], is_one_page: Bool = false) {
  live books = page_map.books(store.survey, lists.open)

  if @books.is_empty() { return }
  <div class="books">
    for book in @books {
      <Strip book={book} chosen={chosen} is_one_page={is_one_page}/>
    }
    <p class="shades">
      for shade in [Shade.transcribed, :to_recheck, :searched_twice] {
        <span><i class="{shade.name}"></i>{shade.label}</span>
      }
    </p>
  </div>
}

view Strip(book: Book, chosen: [Pages], is_one_page: Bool) {
  (first, last) = book.years

  <p class="caption">
    <span><b>"v{book.volume}"</b>" {book.kinds.map(kind => "{kind.plural}").join(", ")}"</span>
    <span>
      if first == last { "{first}" } else { "{first}–{last}" }
    </span>
  </p>
  <div
    class="strip"
    class.crowded={book.leaves.size > most_numbered}
    role="img"
    aria-label="Volume {book.volume}"
  >
    for leaf in book.leaves {
      <span
        class="{leaf.shade.name}"
        class.current={chosen.any(it => it.has(leaf.at))}
        class.alone={is_one_page}
        data-tip="{leaf.at.reference()}: {leaf.shade.label}"
      >
        "{leaf.at.page}"
      </span>
    }
  </div>
}
