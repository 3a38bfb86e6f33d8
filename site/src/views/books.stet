// Each volume as a strip of its pages.
import ../rules/page_map { Book, Shade }
import ../rules/place { PageId }
import ../state/paging
import ../state/rechecking
import ../state/store

// With more pages than this, there's no room to number them.
const most_numbered = 18

pub view Books() {
  live books = page_map.books(store.survey, rechecking.open)

  if @books.is_empty() { return }
  <div class="books">
    for book in @books { <Strip book={book}/> }
    <p class="shades">
      for shade in [Shade.transcribed, :to_recheck, :searched_twice] {
        <span><i class="{shade.name}"></i>{shade.label}</span>
      }
    </p>
  </div>
}

view Strip(book: Book) {
  fn is_current(at: PageId) -> Bool {
    if paging.is_by_page { paging.current == at } else { rechecking.current?.wants(at) else false }
  }

  (first, last) = book.years

  <p class="caption">
    <span><b>"v{book.volume}"</b>" {book.kinds.map(kind => "{kind.plural}").join(", ")}"</span>
    <span>
      if first == last { "{first}" } else { "{first}–{last}" }
    </span>
  </p>
  <div
    class="strip"
    class.crowded={book.leaves.size > most_numbered}
    role="img"
    aria-label="Volume {book.volume}"
  >
    for leaf in book.leaves {
      <span
        class="{leaf.shade.name}"
        class.current={is_current(PageId { volume: book.volume, page: leaf.page })}
        class.alone={paging.is_by_page}
        data-tip="v{book.volume} p{leaf.page}: {leaf.shade.label}"
      >
        "{leaf.page}"
      </span>
    }
  </div>
}
