import json
import ./helpers { decide, notebook_of }
import ./notebook { Notebook }
import ./survey { Survey }
import ./typing { interpret }

// The gap between Ann and Jas has been searched with Alt+T.
fn searched() -> Notebook {
  lines = """
    v1 p1 1758 John s Wm + Mary Hartley
    1760 Ann d "
    p3 1766 Jas s Wm "
    1768 Ruth d "
    1769 Job s Tho Holt
    """
  var notebook = notebook_of("Test", lines)
  notebook.apply(:mark(Survey(notebook).rechecks[0].searched(:twice)))
  notebook
}

// The entries of each family that the first search counts for.
fn counted(notebook: Notebook) -> List<List<Size>> {
  found = Survey(notebook)
  scope = of(found.searches[0], found.families)
  found.families.filter(it => scope.has(it)).map(it => it.members)
}

test "a gap's search counts for nobody while its entries are in two families of those names" {
  var notebook = searched()
  decide(edit notebook, :rejected, 2, 0)
  expect counted(notebook).is_empty()
  notebook.apply(:unmark(notebook.marks[1]))
  expect counted(notebook) == [[0, 1, 2, 3]]
}

test "it stays with a family that only loses a bystander, or has an entry struck out" {
  var notebook = searched()
  decide(edit notebook, :rejected, 3, 0)
  expect counted(notebook) == [[0, 1, 2]]
  for id in [0, 3] { notebook.apply(:strike(id, true)) }
  expect counted(notebook) == [[1, 2]]
}

test "it doesn't follow a rejected entry to another couple" {
  var notebook = searched()
  notebook.apply(interpret(notebook, "p1 1755 Sue d Wm + Alice Hartley"))
  decide(edit notebook, :rejected, 2, 0)
  expect Survey(notebook).family_of(2)?.id == 5 and counted(notebook) == [[0, 1]]
}

test "it doesn't follow entries that are corrected to other parents" {
  var notebook = searched()
  notebook.apply(interpret(notebook, "Jas s Tho Holt", correcting: 2))
  expect counted(notebook) == [[0, 1]]
  notebook.apply(
    interpret(notebook, "John s {each("Tho Holt", "Jos + Mary Hartley")}", correcting: 0)
  )
  expect counted(notebook).is_empty()
  notebook.apply(interpret(notebook, "John s Willm + Molly Hartly", correcting: 0))
  expect counted(notebook) == [[0, 1]]
}

test "a gap's search that was saved without its family is read by its words" {
  saved =
    `{"parish":"Elm","transcript":{"entries":[]},"position":{"volume":1},"marks":[{"searched":`
      + `[{"pages":{"volume":1,"first":1,"last":3},"times":"twice",`
      + `"sought":"Baptism of a child of Wm & Mary Hartley, 1760–1766"}]}]}`
  var notebook = json.decode<Notebook>(saved)
  for father in ["Wm Hartley", "Tho Holt", "Jos Hartly", "Hy *"] {
    notebook.apply(interpret(notebook, "p1 1760 Ann d {father}"))
  }

  expect counted(notebook) == [[0], [2]]
}

test "a gap's search that was saved before pages could be marked still counts for its family alone" {
  saved =
    `{"parish":"Elm","transcript":{"entries":[]},"position":{"volume":1},"marks":[{"searched":`
      + `[{"pages":{"volume":1,"first":1,"last":3},"times":"twice","sought":"Wm Hartley",`
      + `"family":{"couple":{"surname":"Hartley","father":"Wm"},"entries":[0]},"is_struck":false}]}]}`
  var notebook = json.decode<Notebook>(saved)
  for father in ["Wm Hartley", "Jos Hartley"] {
    notebook.apply(interpret(notebook, "p1 1760 Ann d {father}"))
  }

  expect counted(notebook) == [[0]] and notebook.surnames.is_empty() and notebook.left_off is none
}
