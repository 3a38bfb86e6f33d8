// The abbreviations, pet names and Latin forms of common forenames. The usual form comes first.

const men: List<Text> = [
  "abraham abm abram abrahamus",
  "benjamin ben benj benjn",
  "charles chas carolus caroli",
  "christopher chris chr xpher xofer kit",
  "daniel dan danl",
  "david davy",
  "edmund edmd",
  "edward edw edwd ned edwardus edwardi",
  "francis frank franciscus",
  "george geo georgius georgii",
  "henry hy hen harry henricus henrici",
  "isaac",
  "james jas jacobus jacobi",
  "john jno jn jack johannes johannis",
  "jonas",
  "jonathan jonn jonat",
  "joseph jos josephus",
  "joshua josh",
  "mark",
  "matthew matt mattw",
  "michael mich michl",
  "nathaniel nat nathl",
  "nicholas nich nichs",
  "peter petrus petri",
  "richard ric rich richd rd dick ricardus ricardi",
  "robert rob robt robin robertus roberti",
  "samuel sam saml",
  "stephen steven",
  "thomas tho thos tom thomae",
  "timothy tim timy",
  "william wm will willm gulielmus gulielmi",
]

const women: List<Text> = [
  "agnes annis",
  "alice alicia aliciae",
  "ann anne anna annae nancy nanny",
  "dorothy dolly dorothea",
  "catherine katherine kath cath kate kitty",
  "elizabeth eliz elizth eliza betty bess betsy elizabetha",
  "ellen eleanor elinor helen nelly",
  "esther hester",
  "frances fanny francisca",
  "grace gratia",
  "hannah hanna",
  "isabel isabella isobel",
  "jane jenny jennet",
  "joan joanna johanna",
  "judith",
  "lydia",
  "margaret margt marg peggy margareta",
  "martha patty",
  "mary maria mariae molly polly",
  "rachel",
  "rebecca becky",
  "ruth",
  "sarah sara sally",
  "susannah susanna susan sukey",
]

pub data Forename { usual: Text, is_female: Bool }

const by_form = index_forms()

fn index_forms() -> Map<Text, Forename> {
  var index = Map<Text, Forename>()
  for at, forms in men + women {
    forename = Forename { usual: forms.cut(' ').0, is_female: at >= men.size }
    for form in forms.words() { index[form] = forename }
  }

  index
}

pub fn find(letters: Str) -> Forename? { by_form.get(letters) }

test "no form is listed under two names" {
  expect by_form.size == (men + women).sum(forms => forms.words().list().size)
}
