import ./dates { Date }

fn date_of(text: Str) -> Text {
  dates.resolve(split(text).date, 1760, Date { year: 1760, month: 9, day: 1 }).label()
}

test "a line has a heading, names and a note" {
  line = split(" v2 P14 1762 m 3apr Wm Hartley&Mary “ ; by banns, both otp ")
  expect line.heading == Heading { volume: 2, page: 14, year: 1762, kind: :marriage }
  expect line.words == ["Wm", "Hartley", "+", "Mary", "\""]
  expect line.note == "by banns, both otp"
}

test "the heading's words come in any order, and end at the first name" {
  expect split("3 apr 1762 d p.9").heading == Heading { page: 9, year: 1762, kind: :burial }
  expect split("Ann d Wm Hartley").heading == Heading {}
  expect split("p9 1762").is_only_heading() and not split("p9, torn").is_only_heading()
}

test "an Old Style year counts as the later one" {
  expect split("1748/9").heading.year == 1749
  expect split("1699/1700").heading.year == 1700
  expect split("1748/3").heading.year is none
}

test "dates put the day first, and may be doubtful or illegible" {
  expect date_of(each("3apr", "3 April", "3.4", "03/04", "3?apr", "3apr?")) == "3 Apr 1760"
  expect date_of(each("3.4.", "3.apr.")) == "3 Apr 1760" and split("Apr Holt").date is none
  expect date_of("1_apr") == "Apr 1760" and date_of("*apr") == "Apr 1760"
  expect date_of("3._") == "1760" and date_of("John") == "1760"
  expect split("32apr").date is none and split("3.13").date is none
  expect split("* s Wm Hartley").date is none
}

test "a day by itself is in the month above, unless the year has changed" {
  expect date_of("14 John") == "14 Sep 1760"
  expect date_of("14 May d Wm Hartley") == "14 Sep 1760"
  expect dates.resolve(split("14").date, 1761, Date { year: 1760, month: 12 }).label() == "1761"
}

test "any text can be split" (text: Text) { _ = split(text) }
