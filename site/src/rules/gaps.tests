import random
import ./helpers { notebook_of }
import ./matching
import ./records

// Each line is completed as a child of Wm Holt.
fn gaps_of(lines: [Text]) -> List<Gap> {
  text =
    lines.map(line => "{line} ch Wm Holt").join("\n").replace(" 9y ch Wm Holt", " ch Wm Holt 9y")
  all = records.read_all(notebook_of("Test", "v1 p1\n{text}").transcript)
  matching.assemble(all, []).families.flat_map(find)
}

fn reasons(lines: [Text]) -> List<Text> { gaps_of(lines).map(gap => gap.reason()) }

test "with no rhythm yet, three and a half years is a gap" {
  expect reasons(["1760 1jan Ann", "1763 30jun John"]).is_empty()
  expect reasons(["1763 1jul John", "1760 1jan Ann"])
    == ["3y 6m between Ann and John, where 2y is usual."]
}

test "a pause is measured against the family's own rhythm" {
  expect reasons(["1760 1jan Ann", "1763 1jan Tho", "1766 1jan Jas", "1770 1jan Ruth"]).is_empty()
  expect reasons(["1760 1jan Ann", "1761 1jul Tho", "1763 1jan Jas", "1766 1mar Ruth"])
    == ["3y 2m between Jas and Ruth, where 1y 6m is usual."]
}

test "long pauses don't excuse each other, and twins don't set the pace" {
  expect reasons(["1760 Ann", "1766 Tho", "1772 Jas", "1778 Ruth"]).size == 3
  expect reasons(["1760 1jan Ann", "1jan Tho", "1763 1mar Jas", "1mar Ruth"]).is_empty()
}

test "a name that's given twice needs a burial between" {
  twice: List<Text> = ["1760 1jun John", "1762 1jun Jno"]
  expect gaps_of(twice).map(it => it.sought()) == ["Burial of John, child of Wm Holt, 1760–1762"]
  explained = each("d 1761 John", "d 1760 John", "d 1762 John", "d 1760 1jun John", "d 1761 *")
  expect reasons(twice + [explained]).is_empty()
}

test "a burial afterward, or a sister's, explains nothing" {
  other = each("d 1762 2jun John", "d 1761 Ann", "d 1763 *")
  expect reasons(["1758 Ann", "1760 1jun John", "1762 1jun John", other])
    == ["The name John is given twice, with no burial between."]
}

test "one burial explains only one of two repeats" {
  expect gaps_of(["1760 John", "1762 John", "1764 John", "d 1761 John"]).map(it => it.entries)
    == [[1, 2]]
}

test "a buried child's baptism is sought where the age puts it" {
  expect gaps_of(["1760 Ann", "d 1764 Tho"]).map(it => it.sought())
    == ["Baptism of Tho, child of Wm Holt, 1761–1764"]
  expect gaps_of(["1760 Ann", "d 1771 Tho 9y"]).map(it => it.sought())
    == ["Baptism of Tho, child of Wm Holt, 1761–1762"]
}

fn repeated_names(lines: Str) -> List<Text> {
  all = records.read_all(notebook_of("Test", "v1 p1\n{lines}").transcript)
  found = matching.assemble(all, []).families.flat_map(find)
  found.filter_map(it => if it.sign is :name_reused(name) { some(name) } else { none })
}

test "a son's name isn't freed by a daughter's burial, or a grown man's" {
  burial = each("* d Wm Holt", "Joan? d Wm Holt", "* s Wm Holt 19y")
  expect repeated_names("1760 John s Wm Holt\n1762 John s Wm Holt\n1761 d {burial}") == ["John"]
}

test "a son and a daughter don't share a name" {
  expect repeated_names("1760 Louis s Wm Holt\n1762 Louisa d Wm Holt").is_empty()
}

test "one illegible burial doesn't free two names" {
  expect reasons(["1758 Ann", "1760 John", "1762 John", "1764 Ann", "d 1761 *"]).size == 1
}

test "sons and daughters each have as many repeated names as she has missed burials" (seed: Int) {
  var chance = random.new(seed), lines = "", missed = List<Text>()
  for (name, tie) in [("John", "s"), ("Louis", "s"), ("Joan?", "d"), ("Louisa", "d")] {
    born = 1760 + chance.below(4)
    died = born + 1 + chance.below(3)
    lines.add("{born} b {name} {tie} Wm Holt\n{died + 1 + chance.below(3)} {name} {tie} Wm Holt\n")
    match chance.below(3) {
      0 => missed.push(tie)
      1 => lines.add("{died} d * {tie} Wm Holt\n")
      else => lines.add("{died} d {name} {tie} Wm Holt\n")
    }
  }

  ties: List<Text> = repeated_names(lines).map(it => if it is "John" | "Louis" { "s" } else { "d" })
  expect ties.sorted() == missed.sorted()
}
