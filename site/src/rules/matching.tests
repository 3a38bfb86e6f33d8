import random
import ./helpers { notebook_of }
import ./marks { Verdict }
import ./records

fn assembled(lines: Str, decisions: [Decision] = []) -> Assembly {
  assemble(records.read_all(notebook_of("Test", "v1 p1\n{lines}").transcript), decisions)
}

fn groups(lines: Str, decisions: [Decision] = []) -> List<List<Size>> {
  assembled(lines, decisions).families.map(family => family.members)
}

fn decide(verdict: Verdict, entry: Size, anchor: Size) -> Decision {
  Decision { entry, anchor, verdict }
}

const hartleys = """
  1760 b John s Wm + Mary H_rtley
  1762 Ann d William + Molly Hartly
  1758 m Wm Hartley + Mary Sugden
  """

test "a marriage gathers its children, however they're spelled and whenever it's typed" {
  assembly = assembled(hartleys)
  expect assembly.families.map(it => (it.title(), it.members)) == [("Wm & Mary Hartley", [2, 0, 1])]
  expect assembly.matches.map(it => (it.entry, it.anchor)) == [(0, 2), (1, 2)]
  expect assembly.matches[1].evidence.reasons
    == ["Hartly sounds like Hartley", "William is a form of Wm", "Molly is a form of Mary"]
}

test "other parents, other years and too few names make no match" {
  other = each(
    "1761 b Ann d Wm + Grace Hartley",
    "1761 b Ann d Tho + Mary Hartley",
    "1761 b Ann d Mary Hartley",
    "1786 b Ann d Wm + Mary Hartley",
    "1756 b Ann d Wm + Mary Hartley",
    "1761 b Ann d * + * Hartley",
    "1757 d Ann d Wm Hartley",
    "1770 d Wm Hartley 20y",
    "1761 m Wm Hartley + Mary Lee",
  )
  expect groups("1758 m Wm Hartley + Mary Sugden\n{other}") == [[0], [1]]
}

test "an accepted match isn't asked again, and a rejected one leaves" {
  decisions = [decide(:accepted, 0, 2), decide(:rejected, 1, 2)]
  expect groups(hartleys, decisions) == [[2, 0], [1]]
  expect assembled(hartleys, decisions).matches.is_empty()
}

test "decisions hold when a marriage turns up later" {
  expect groups(hartleys, [decide(:rejected, 1, 0)]) == [[2, 0], [1]]
  expect groups(hartleys, [decide(:accepted, 1, 0), decide(:rejected, 0, 2)]) == [[2], [0, 1]]
}

test "the better family is offered first, and the other after a rejection" {
  lines = "1755 m Wm Hartly + Mary Lee\n1756 Wm Hartley + Mary Holt\n1760 b Ann d Wm + Mary Hartley"
  expect groups(lines) == [[0], [1, 2]]
  expect groups(lines, [decide(:rejected, 2, 1)]) == [[0, 2], [1]]
}

test "a baptism too soon after another is only possible, but a twin's is likely" {
  (date, is_likely) = each(("3apr", true), ("3aug", false), ("20dec", true))
  lines = "1760 3apr John s Wm + Mary Holt\n{date} Ann d Wm + Mary Holt"
  expect assembled(lines).matches.map(it => it.evidence.is_likely()) == [is_likely]
}

test "a burial goes to the youngest child of its name, unless its age says otherwise" {
  lines = "1760 John s Wm Holt\n1764 John s Wm Holt\n1765 d Jno Holt"
  expect assembled(lines).families[0].children.map(it => it.burial?.id) == [none, 2]
  expect assembled("{lines} 5y").families[0].children.map(it => it.burial?.id) == [2, none]
}

test "a parent is buried once, and not before the last child" {
  lines = "1760 John s Wm + Mary Holt\n1758 d Mary w Wm Holt\n1770 Mary w Wm Holt\n1771 Wm Holt"
  expect groups(lines) == [[0, 2, 3], [1]]
  expect groups("{lines}\n1772 Mary Holt")[0] == [0, 2, 3]
}

test "a rejected child doesn't take its younger siblings with it" {
  lines = "1760 John s Wm Holt\n1762 Ann d Wm Holt\n1764 Jas s Wm Holt"
  expect groups(lines, [decide(:rejected, 1, 0)]) == [[0, 2], [1]]
}

test "a missed baptism that's found later isn't taken for the family's last" {
  lines = "1760 Ann d Wm Holt\n1770 Tho s Wm Holt\n1762 Ruth d Wm Holt"
  accepted = [decide(:accepted, 1, 0)]
  expect groups("{lines}\n1775 Job s Wm Holt", accepted) == [[0, 2, 1, 3]]
  expect groups("{lines}\n1765 d Mary w Wm Holt", accepted) == [[0, 2, 1], [3]]
}

test "a child isn't buried twice because the burial was accepted before the baptism" {
  lines = "1760 Ann d Wm Holt\n1762 Tho s Wm Holt\n1763 d Tho s Wm Holt\n1790 Tho Holt"
  expect groups(lines, [decide(:accepted, 2, 0)]) == [[0, 1, 2], [3]]
}

test "a surname that was illegible at first is matched once it can be read" {
  lines = """
    1760 Ann d Wm + Mary H_rtley
    1761 Job s Tho + Sue Hartly
    1762 Jas s Wm + Mary Hartley
    1764 Ruth d Wm + Mary Hartly
    """
  expect groups(lines) == [[0, 2, 3], [1]]
}

const child_names: List<Text> = ["Ann", "Tho", "Ruth", "Jas", "Grace", "Dan", "Lydia", "Geo"]

test "a plain family comes out the same, whichever of its matches are accepted" (seed: Int) {
  var chance = random.new(seed), lines = "1758 m Wm Holt + Mary Lee", year = 1758
  for name in child_names {
    year += 1 + chance.below(4)
    lines.add("\n{year} b {name} ch Wm Holt")
    if chance.below(2) == 0 {
      lines.add("\n{year + 1} d {name} ch Wm Holt\n{year + 20} d {name} Holt")
    }
  }

  // This has to be another Wm's wife.
  lines.add("\n{1759 + chance.below(6)} d Mary w Wm Holt")

  some_matches = assembled(lines).matches.filter(_ => chance.below(2) == 0)
  expect groups(lines, some_matches.map(it => decide(:accepted, it.entry, it.anchor)))
    == groups(lines)
}

const spellings: List<Text> = ["Hartley", "Hartly", "H_rtley", "Heartlie", "Hartby?", "*ley"]

test "another couple's entries make no difference to a family" (seed: Int) {
  var chance = random.new(seed), own = "", others = ""
  for at, name in child_names {
    own.add("{1760 + 2 * at} {name} ch Wm + Mary {spellings[chance.below(spellings.size)]}\n")
    others.add("{1761 + 2 * at} {name} ch Job + Sue {spellings[chance.below(spellings.size)]}\n")
  }

  expect groups(own + others).filter(it => it[0] < child_names.size) == groups(own)
}
