// One family on its timeline.
import ../rules/family { Family }
import ../rules/timeline { Band, Dot, Timeline }
import ../state/store

// Distances down from the line, in pixels.
const lane_height = 12
const burial_depth = 19

// `current` is the entry to ring.
pub view FamilyCard(family: Family, current: Size? = none) {
  <article class="family" aria-label={family.title()}>
    <div class="title">
      <h3>{family.title()}</h3>
      <small>{family.children.size.with_noun("child", "children")}</small>
    </div>
    <Drawing timeline={Timeline(family, store.survey)} current={current}/>
  </article>
}

view Drawing(timeline: Timeline, current: Size?) {
  line = 12 + timeline.lanes(false) * lane_height
  has_lower_band = timeline.bands.any(band => band.kind == :burial)
  below = if timeline.lanes(true) > 0 or has_lower_band { 26 } else { 8 }
  bottom = line + below + timeline.lanes(true) * lane_height

  <svg width="100%" height="{bottom + 13}" role="group" aria-label="Timeline">
    for (year, x) in timeline.ticks key year {
      <line class="tick" x1="{x}%" x2="{x}%" y1="{line}" y2="{bottom}"/>
      <text class="year" x="{x}%" y="{bottom + 10}">"{year}"</text>
    }
    <line class="axis" x1="1%" x2="99%" y1="{line}" y2="{line}"/>
    for at, band in timeline.bands key at { <Stretch band={band} line={line}/> }
    for at, (from, to) in timeline.lives key at {
      <line class="life" x1="{from}%" x2="{to}%" y1="{line}" y2="{line + burial_depth - 3}"/>
    }
    for dot in timeline.dots {
      <Marker dot={dot} line={line} is_current={current == dot.id}/>
    }
  </svg>
}

view Stretch(band: Band, line: Int) {
  y = if band.kind == :burial { line + burial_depth } else { line }

  <g class="band" class.exhausted={band.is_exhausted}>
    <rect x="{band.from}%" width="{band.to - band.from}%" y="{y - 7}" height="14" rx="7"/>
    <text x="{(band.from + band.to) / 2.0}%" y="{y + 4}">{band.label}</text>
  </g>
}

view Marker(dot: Dot, line: Int, is_current: Bool) {
  record = store.survey.records.get(dot.id) else return
  tip = "{record.sentence()} ({record.place.reference()})"
  y = if dot.kind == :burial { line + burial_depth } else { line }
  label_y = if dot.kind == :burial {
    18 + dot.lane * lane_height
  } else {
    -12 - dot.lane * lane_height
  }

  <svg
    class="dot kind-{dot.kind.name}"
    class.unconfirmed={not dot.is_confirmed}
    x="{dot.x}%"
    y="{y}"
    role="img"
    aria-label={tip}
    data-tip={tip}
  >
    if is_current { <circle class="halo" r="9"/> }
    match dot.kind {
      :baptism => <circle class="shape" r="4.5"/>
      :marriage => <path class="shape" d="M0-6 6 0 0 6-6 0Z"/>
      :burial => <path class="shape cross" d="M0-6V6M-4-2H4"/>
    }
    <text y="{label_y}" class.at-edge={dot.x > 93.0}>{dot.label}</text>
  </svg>
}
