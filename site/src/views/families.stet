// The middle column, where families take shape.
import ../state/store
import ./family_card { FamilyCard }
import ./spotlight { Spotlight }

pub view Families() {
  live grown = store.survey.families.filter(family => family.members.size > 1)

  <header>
    <h2>"Families"</h2>
    <p class="tally">{@grown.size.with_noun("family", "families")}</p>
    <p class="legend end">
      <b class="kind-marriage">"◆"</b>" wed "<b class="kind-baptism">"●"</b>" baptized "
      <b class="kind-burial">"†"</b>" buried "<b class="kind-baptism">"○"</b>" undecided"
    </p>
  </header>
  <Spotlight/>
  <div class="scroller all-families" tabindex="0" role="group" aria-label="All families">
    for family in @grown row_height 110 { <div class="spaced"><FamilyCard family={family}/></div> }
    if @grown.is_empty() {
      <p class="nothing">"A family appears here as soon as two entries seem to share parents."</p>
    }
  </div>
}
