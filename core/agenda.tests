import ./units { Cell }

type Few = Int where 0 <= it <= 3

test "the due asks come strongest first, then oldest, and then by band" (
  drawn: List<(Few, Few, Few)>,
  early: Few,
) {
  var agenda = Agenda.new(), taken = List<(Few, Few, Few)>()
  agenda.move_on(early - 1)
  for (strength, first_sample, band) in drawn {
    agenda.add(Ask {
      capture: 1,
      scope: Scope.of_pool(0),
      cell: Cell { first_sample, band },
      strength,
    })
  }

  agenda.move_on(2)
  while agenda.first() is some(ask) {
    taken.push((ask.strength, ask.cell.first_sample, ask.cell.band))
    agenda.replace_first(none)
  }

  expect taken == drawn.filter(it => it.1 <= 2).sorted_by(it => (-it.0, it.1, it.2))
  expect agenda.size() == drawn.size - taken.size
}
