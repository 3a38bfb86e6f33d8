// Lines that the tests of the rules and of the page both start from.

pub const john = "v1 p1 1760 b 3apr John s Wm + Mary Hartley"

// Three matches to decide, and three gaps of v1 p1–3: Wm Hartley's, Tho Holt's and Jos Hartley's.
pub const three_gaps = """
  v1 p1 1760 b 3apr John s Wm + Mary Hartley
  5may Ann d Tho + Eliz Holt
  7may Isaac s Jos + Alice Hartley
  p2 1763 1jun Ruth d Geo + Grace Lumb
  p3 1766 3jun Jas s Wm + Mary Hartley
  5jul Sarah d Tho + Eliz Holt
  7jul Ellen d Jos + Alice Hartley
  """

// Wm Hartley has gaps on v1 p1–3, v1 p3–5 and v2 p1–2, Tho Holt on v1 p1–3, and Jos Heartlie on
// v1 p2–4.
pub const five_gaps = """
  v1 p1 1760 b 3apr John s Wm + Mary Hartley
  5may Ann d Tho + Eliz Holt
  p2 1763 1jun Ruth d Geo + Grace Lumb
  7jul Isaac s Jos + Alice Heartlie
  p3 1766 3jun Jas s Wm + Mary Hartley
  5jul Sarah d Tho + Eliz Holt
  p4 1769 7sep Ellen d Jos + Alice Heartlie
  p5 1772 2aug Jas s Wm + Mary Hartley
  v2 p1 1765 d 4jan Grace w Geo Lumb
  p2 1773 9mar Mary w Robt Clegg
  """
