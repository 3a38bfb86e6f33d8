import random
import ./moves
import ./place { Kind }

fn read_lines(kind: Kind, lines: [Text]) -> List<Record> {
  var transcript = Transcript()
  for text in lines {
    transcript.add(text, Place { volume: 1, page: 1, year: 1760, kind })
  }

  read_all(transcript)
}

fn last_reading(kind: Kind, lines: [Text]) -> Text {
  record = read_lines(kind, lines)[lines.size - 1]
  if record.problem is some(problem) { problem.name } else { record.people?.sentence() else "" }
}

const john = "3apr John s Wm + Mary Hartley, weaver"

test "a baptism may give the surname with the child or with either parent" {
  text = each(john, "John Hartley s Wm & Mary", "John s of Wm Hartley+Mary")
  expect last_reading(:baptism, [text]) == "John, son of Wm and Mary Hartley"
}

test "a lone parent is the mother if the name is a woman's, or follows a +" {
  records = read_lines(:baptism, ["Ann d Wm Holt", "Ann d Betty Holt", "Ann d + Keziah Holt"])
  expect records.map(it => it.people?.man?.written else "-") == ["Wm", "-", "-"]
  expect records.map(it => it.people?.woman?.written else "-") == ["-", "Betty", "Keziah"]
}

test "marriages and burials are read" {
  expect last_reading(:marriage, ["Wm Holt + Mary Sugden?"]) == "Wm Holt and Mary Sugden?"
  expect last_reading(:burial, ["Mary wid Wm H_lt 80y"]) == "Mary, widow of Wm H_lt, aged 80"
  expect last_reading(:burial, ["Mary Ann Holt 18m"]) == "Mary Ann Holt, aged 1"
  expect last_reading(:burial, ["ch Wm Holt inf"]) == "*, child of Wm Holt, an infant"
}

test "a ditto copies the name in the same role from the entry above" {
  expect last_reading(:baptism, [john, `Ann d "`]) == "Ann, daughter of Wm and Mary Hartley"
  expect last_reading(:baptism, [john, `" s Tho + " "`]) == "John, son of Tho and Mary Hartley"
  expect last_reading(:marriage, ["Wm Holt + Ann Lee", `Jas " + Sue "`]) == "Jas Holt and Sue Lee"
}

test "dittos and days carry down a run of entries, and past a remark" {
  records = read_lines(:baptism, [john, `9 Ann d Tho + Sue "`, ", a blot", `20 Jas s "`])
  expect records[3].sentence() == "Jas, son of Tho and Sue Hartley, baptized 20 Apr 1760"
}

test "a line that can't be read says why" {
  expect last_reading(:baptism, [`Ann d "`]) == "nothing_above"
  expect last_reading(:baptism, ["Ann d Wm"]) == "no_surname"
  expect last_reading(:baptism, ["32apr Ann d Wm Holt"]) == "stray_sign"
  expect last_reading(:baptism, ["Ann d Wm Holt 1761"]) == "stray_sign"
  expect last_reading(:baptism, ["Wm Holt + Ann Lee"]) == "not_a_marriage"
  expect last_reading(:marriage, [john]) == "not_a_couple"
  expect last_reading(:burial, ["3apr, torn"]) == "no_names"
}

const signs: List<Text> = ["Wm", "Ann", "Holt", "s", "d", "w", "+", "\"", "*", "?", "3", "of", ","]

test "any run of signs is read, or has a problem" (kind: Kind, picks: List<u8>) {
  text = picks.map(pick => signs[pick % signs.size]).join(" ")
  for record in read_lines(kind, [john, text, text]) {
    expect (record.people is none) != (record.problem is none)
    expect not record.sentence().is_empty()
  }
}

test "a day takes its month from an entry whose names couldn't be read" {
  records = read_lines(:baptism, [john, "2may, torn away", `9 Ann d "`])
  expect records[2].sentence() == "Ann, daughter of Wm and Mary Hartley, baptized 9 May 1760"
}

test "a ditto is never taken for a name" {
  expect last_reading(:baptism, [john, `Ann d " " "`]) == "Ann, daughter of Wm and Mary Hartley"
  expect last_reading(:baptism, [john, `" Ann d Wm Holt`]) == "stray_sign"
}

test "a ditto doesn't turn a lone mother into a father" {
  people = read_lines(:baptism, ["Ann d + Keziah Holt", `Jas s " "`])[1].people
  expect people?.woman?.written == "Keziah" and people?.man is none
}

test "a ? after a space doubts the surname, and doesn't replace it" {
  expect read_lines(:baptism, ["Ann d Wm Holt ?", "Ann d Wm ?"])
      .map(it => it.people?.surname.written else "")
    == ["Holt ?", "?"]
}

test "a burial is read though its age is illegible or doubtful" {
  expect last_reading(:burial, ["Wm Holt 6_y"]) == "Wm Holt"
  expect last_reading(:burial, ["Wm Holt 64?y"]) == "Wm Holt, aged 64"
}

test "a burial on 3 May isn't taken for a daughter called May" {
  expect last_reading(:burial, ["3 May d Mary w Wm Holt"]) == "Mary, wife of Wm Holt"
}

test "a month with a full stop, or with no day, isn't taken for a forename" {
  lines: List<Text> = [
    john,
    "3 Aug. Saml s Robt Clegg",
    "sep Martha d Hy Ogden",
    "3 May d Tho Fielden",
  ]
  expect read_lines(:baptism, lines)[1..].map(it => it.sentence()) == [
    "Saml, son of Robt Clegg, baptized 3 Aug 1760",
    "Martha, daughter of Hy Ogden, baptized Sep 1760",
    "May, daughter of Tho Fielden, baptized 3 Sep 1760",
  ]
}

test "a blotted word after a day is a name if the person needs it, or if no month fits it" {
  (text, reading) = each(
    ("3 J_n s Wm + Mary Hartley", "J_n, son of Wm and Mary Hartley"),
    ("3 M_ry Ann d Tho + Eliz Holt", "M_ry Ann, daughter of Tho and Eliz Holt"),
    ("d 3 J_n Hartley 64y", "J_n Hartley, aged 64"),
  )
  expect read_lines(:baptism, ["5may Ann d Tho + Eliz Holt", text])[1].sentence()
    == "{reading}, baptized 3 May 1760"
}

const month_names =
  "January February March April May June July August September October November December"

test "however a month is written, it dates the entry and stays out of the names" {
  for at, name in month_names.words().list() {
    for size in 3..=name.size {
      lower = name[..size].lower_ascii()
      var forms: List<(Text, dates.Day?)> = [(lower, none)]
      for month in [name[..size], lower, lower.upper_ascii()] {
        forms.extend([("3 {month}", 3), ("3{month}", 3), ("3. {month}", 3), ("1_ {month}", none)])
      }

      for (form, day) in forms {
        for ending in ["", ".", "?", ".?", "?."] {
          text = "{form}{ending} Saml s Robt Clegg"
          record = read_lines(:baptism, [john, text])[1]
          expect (text, record.date, record.people?.subject?.written)
            == (text, Date { year: 1760, month: at + 1, day }, "Saml")
        }
      }
    }
  }
}

const full_lines: List<(Kind, Text)> = [
  (:baptism, "John s Wm + Mary Holt"),
  (:baptism, "John s Wm Holt + Mary Lee"),
  (:baptism, "John Holt s Wm + Mary"),
  (:baptism, "Ann d Wm Holt"),
  (:baptism, "Ann d Betty Holt"),
  (:baptism, "Ann d + Keziah Holt"),
  (:marriage, "Wm Holt + Mary Lee"),
  (:burial, "Mary w Wm Holt 64y"),
  (:burial, "Wm Holt 64y"),
]

// Each month's first three letters, with every choice of them blotted.
fn blotted_months() -> List<Text> {
  var all = Set<Text>()
  for name in month_names.words() {
    for blots in 1..8 {
      all.add(
        List.filled_by(3, at => if (blots & (1 << at)) != 0 { "_" } else { name[at..=at] }).join("")
      )
    }
  }

  all.keys()
}

test "any blotted month before a whole name reads just as an unknown month does" {
  for (kind, names) in full_lines + [(:baptism, `Job s "`), (:burial, "d Mary w Wm Holt")] {
    unknown = read_lines(kind, [john, "3._ {names}"])[1]
    for month in blotted_months() {
      lower = month.lower_ascii()
      for date in [
        "3 {month}",
        "3{lower}",
        "3.{month}",
        "3 {lower}.",
        "3 {month}?",
        "1_{lower}",
        "*{lower}",
      ] {
        record = read_lines(kind, [john, "{date} {names}"])[1]
        expect (date, record.sentence()) == (date, unknown.sentence())
      }
    }
  }
}

test "any such letters are still a forename, if the person has no other" {
  for (kind, names) in full_lines + [(:baptism, `Job s "`), (:baptism, "Ann d Wm Holt + Sue Lee")] {
    (forename, rest) = names.cut(' ')
    for day in ["3 ", "3 1760 ", ""] {
      plain = read_lines(kind, [john, "{day}{names}"])[1].sentence()
      for name in blotted_months() + ["_o__", "__an"] {
        expect read_lines(kind, [john, "{day}{name} {rest else ""}"])[1].sentence()
          == "{name}{plain.trim_prefix(forename)}"
      }
    }
  }
}

fn roles(record: Record) -> List<Text> {
  it = record.people else return []
  [it.subject, it.man, it.woman, it.surname, it.maiden_name].map(
    name => (name?.written else "-").replace("(?)", "").replace("?", "").replace(" ", "")
  )
}

test "any names can be dittoed or doubted, and each still has its role" (seed: Int) {
  var chance = random.new(seed)
  for (kind, plain) in full_lines {
    var marked = List<Text>()
    for word in plain.words() {
      forms: List<Text> = match word[0] {
        // After a forename, a ? by itself may stand for the surname.
        _ if word is "Holt" | "Lee" => [word, `"`, "{word}?", "{word} ?", "{word} (?)"]
        'A'..='Z' => [word, `"`, "{word}?"]
        '0'..='9' => [word, "64y?", "64y ?", "64?y", "6_y", "_4"]
        else => [word]
      }

      marked.push(forms[chance.below(forms.size)])
    }

    text = marked.join(" ")
    both = read_lines(kind, [plain, text])
    expect (text, roles(both[1])) == (text, roles(both[0]))
  }
}

test "no run of signs leaves one of them in a name" (kind: Kind, picks: List<u8>) {
  text = picks.map(pick => signs[pick % signs.size]).join(" ")
  it = read_lines(kind, [john, text])[1].people else return
  for name in [it.subject, it.man, it.woman, it.surname, it.maiden_name] {
    for word in (name?.written else "").words() { expect word is not "\"" | "+" | "s" | "d" | "w" }
  }
}

test "a ditto doesn't look past names that couldn't be read" {
  expect last_reading(:baptism, [john, "32apr Ann d Tho Lee", `Jas s "`]) == "nothing_above"
}

test "whatever names are above a ditto, it has their surname or none" (picks: List<u8>) {
  text = "Ann {picks.map(pick => signs[pick % signs.size]).join(" ")}"
  records = read_lines(:baptism, [john, text, `Jas s Wm "`])
  expect records[2].people?.surname == records[1].people?.surname
}

const wordings: List<Text> = [
  john,
  "9may Sue d Tho Lee",
  `7 Ann d "`,
  `Job s Hy "`,
  ", a blot",
  "2jun, torn",
  "Ann",
]

fn draw_entry(edit chance: random.Rng) -> (Text, Place) {
  place = Place { volume: 1, page: 1 + chance.below(3), year: 1760, kind: :baptism }
  (wordings[chance.below(wordings.size)], place)
}

test "reading again after a correction gives what reading it all would" (seed: Int) {
  var chance = random.new(seed), transcript = Transcript()
  for _ in 0..8 {
    (text, place) = draw_entry(edit chance)
    transcript.add(text, place)
  }

  for _ in 0..8 {
    (was, (text, place)) = (copy transcript, draw_entry(edit chance))
    transcript.revise(moves.of_one(chance.below(8), place), text)
    expect reread(was, read_all(was), transcript) == read_all(transcript)
  }
}
