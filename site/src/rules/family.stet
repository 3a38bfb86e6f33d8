// A couple and their children, as pieced together from a group of records.
import ./couple { Couple }
import ./dates { Date }
import ./lone_parent { is_settled_as_father, named, pairing }
import ./names { Name, are_alike }
import ./people { People, Tie }
import ./records { Record }

// Ages in burial registers are often a year or two out.
const age_tolerance = 2

pub data Event { id: Size, date: Date }

// A child has a baptism, a burial or both. `age` is from a burial that found no baptism.
pub data Child {
  name: Name,
  tie: Tie,
  baptism: Event? = none,
  burial: Event? = none,
  age: Int? = none,
}

// A family's id is that of its first entry, and `start` is that entry's date.
pub data Family {
  key id: Size,
  start: Date,
  surname: Name,
  members: List<Size> = [],
  father: Name? = none,
  mother: Name? = none,
  has_marriage: Bool = false,
  children: List<Child> = [],
  is_father_buried: Bool = false,
  is_mother_buried: Bool = false,
}

pub fn Family.new(record: Record, people: People) -> Family {
  claim result.id == record.id and result.members == [record.id]

  var family = Family { id: record.id, start: record.date, surname: people.surname }
  family.add(record, people)
  family
}

// Baptisms have to be added before burials, so that each burial can find its child.
pub fn Family.add(edit self, record: Record, people: People) {
  claim @id == old @id and @members == old @members + [record.id]

  @members.push(record.id)
  if people.surname.is_clear() and not @surname.is_clear() { @surname = people.surname }
  @name_parents(people)

  event = Event { id: record.id, date: record.date }
  match (record.place.kind, people.subject) {
    (:marriage, _) => @has_marriage = true
    (:baptism, some(name)) => @children.push(Child { name, tie: people.tie, baptism: event })
    (:baptism, none) => {}
    (:burial, some(name)) => @bury(name, event, people)
    (:burial, none) => @is_mother_buried = true
  }
}

fn Family.name_parents(edit self, people: People) {
  if pairing(:gather, people.named(), named(@father, @mother)) == :one_person {
    is_father = is_settled_as_father(@father, people.man)
    var parent = @father else @mother
    prefer_clear(edit parent, people.man else people.woman)
    (@father, @mother) = if is_father { (parent, none) } else { (none, parent) }
  } else {
    prefer_clear(edit @father, people.man)
    prefer_clear(edit @mother, people.woman)
  }
}

fn prefer_clear(edit known: Name?, offered: Name?) {
  name = offered else return
  if known is none or (name.is_clear() and known?.is_clear() == false) { known = name }
}

fn Family.bury(edit self, name: Name, burial: Event, people: People) {
  if @child_to_bury(name, burial.date, people) is some(at) {
    @children[at].burial = burial
  } else if people.tie.is_child() {
    @children.push(Child { name, tie: people.tie, burial, age: people.age })
  } else if @mother is some(mother) and are_alike(mother, name) {
    @is_mother_buried = true
  } else {
    @is_father_buried = true
  }
}

// The child that a burial is most likely for: the youngest of that name who was baptized by then.
// Failing that, it's one whose baptism can't be told to be later.
pub fn Family.child_to_bury(self, name: Name, date: Date, people: People) -> Size? {
  var found: Size? = none
  for at, child in @children {
    born = child.baptism?.date else continue
    if child.burial is not none or date.is_surely_before(born) { continue }
    if not child.tie.could_be(people.tie) or not fits_age(born, date, people.age) { continue }
    if are_alike(child.name, name) and (found is none or born.latest() <= date.earliest()) {
      found = at
    }
  }

  found
}

pub fn fits_age(baptism: Date, burial: Date, age: Int?) -> Bool {
  years = age else return true
  (burial.year - years - baptism.year).abs() <= age_tolerance
}

pub fn Family.baptisms(self) -> List<Event> { @children.filter_map(child => child.baptism) }

// The date of the last baptism, or else of the first entry.
pub fn Family.last_birth(self) -> Date { @baptisms().last()?.date else @start }

pub fn Family.couple(self) -> Couple {
  Couple { surname: @surname.written, father: @father?.written, mother: @mother?.written }
}

pub fn Family.title(self) -> Text { @couple().title() }
