// A visitor has no register on their desk, so the sample offers a few entries to copy.
import ./dates { Date }
import ./records { Record }

// `register` is what the clerk wrote, and `shorthand` is one way to type it.
pub data Exercise { lesson: Text, register: Text, shorthand: Text, date: Date }

pub const exercises: List<Exercise> = [
  Exercise {
    lesson: "You turn to page 14, and read:",
    register: "1783. Ellen, daughter of Robt. & Ellen Smith, Febr. 9th",
    shorthand: "p14 1783 9feb Ellen d Robt + Ellen Smith",
    date: Date { year: 1783, month: 2, day: 9 },
  },
  Exercise {
    lesson: "The page, year and month carry forward:",
    register: "Robt., her twin brother, the 16th",
    shorthand: `16 Robt s ", twin`,
    date: Date { year: 1783, month: 2, day: 16 },
  },
  Exercise {
    lesson: "Damp has got into the next line:",
    register: "Joan (or Jane), daur. of Abm. & Hannah Gr▒▒▒wood, March 2d",
    shorthand: "2mar Joan? d Abm + Hannah Gr*wood",
    date: Date { year: 1783, month: 3, day: 2 },
  },
  Exercise {
    lesson: "Now recheck the Hartleys' gap. In the margin of page 5:",
    register: "Grace, daughter of Wm. & Mary Hartley, Augt. 22d 1762",
    shorthand: "v1 p5 1762 22aug Grace d Wm + Mary Hartley",
    date: Date { year: 1762, month: 8, day: 22 },
  },
  Exercise {
    lesson: "And at the foot of page 2 of the burials:",
    register: "Jonas, son of Tho. Pickles, March 8th 1761",
    shorthand: "v3 p2 1761 8mar Jonas s Tho Pickles",
    date: Date { year: 1761, month: 3, day: 8 },
  },
]

// An exercise counts as done once any entry has its date, however the names were typed.
pub fn next(all: [Record]) -> Size? {
  exercises.find_where(exercise => not all.any(it => it.date == exercise.date))
}
