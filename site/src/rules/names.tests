fn surnames(a: Str, b: Str) -> Likeness? { compare(surname(a), surname(b)) }
fn given(a: Str, b: Str) -> Likeness? { compare(forename(a), forename(b)) }

test "capitals, accents and punctuation make no difference" {
  expect surnames("O'Neill", "oneill") == :same
  expect surnames("Brontë", "Bronte?") == :same
}

test "clerks' spellings of one surname sound alike" {
  (a, b) = each(
    ("Hartley", "Heartlie"),
    ("Smith", "Smythe"),
    ("Whitaker", "Whittacre"),
    ("Clark", "Clerke"),
    ("Thompson", "Thomson"),
    ("Pickles", "Pickels"),
    ("Dixon", "Dickson"),
    ("Rogers", "Rodgers"),
  )
  expect surnames(a, b) == :same_sound
}

test "different surnames stay different" {
  (a, b) = each(("Hall", "Hill"), ("Hartley", "Horsfall"), ("Wood", "Ward"), ("H_ll", "Hartley"))
  expect surnames(a, b) is none
}

test "a doubtful reading is allowed one more slip" {
  expect surnames("Sugden", "Sugdem") == :close
  expect surnames("Sugden", "Sudgen") == :close
  expect surnames("Sugden", "Lugdem") is none
  expect surnames("Sugden", "Lugdem?") == :close
  expect surnames("Hall", "Hill?") == :close
}

test "illegible letters fit whatever could fill them" {
  expect surnames("H_rtley", "Hartley") == :fits
  expect surnames("H__rtley", "Hartley") is none
  expect surnames("Har*", "*ley") == :fits
  expect surnames("*", "Hartley") == :unreadable
  expect given("W_ll*", "Wm") == :fits
}

test "forenames are known by their short and Latin forms" {
  expect given("Wm.", "Gulielmus") == :other_form
  expect given("Betty", "Eliz") == :other_form
  expect given("Elisabeth", "Betty") == :same_sound
  expect given("Francis", "Frances") is none
  expect given("John", "Joan") is none
  expect given("John?", "Joan") == :close
}

type Letter = a | b | one | many

fn spell(letters: [Letter]) -> Text {
  letters.map(letter => letter.name.replace("one", "_").replace("many", "*")).join("")
}

test "the order of two names makes no difference" (a: List<Letter>, b: List<Letter>) {
  expect surnames(spell(a), spell(b)) == surnames(spell(b), spell(a))
}

test "a name still fits when any run of it is blotted out" {
  (from, length) = (each(0..4), each(0..4))
  name = "Hartley"
  expect surnames("{name[..from]}*{name[from + length..]}", name) == :fits
}
