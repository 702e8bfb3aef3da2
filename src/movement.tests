import ./plain_sweep

// A quarter cam whose second step arrives late, and whose first arrives early.
fn uneven_cam(offset: Shift) -> Cam {
  edges: List<Shift> = [-300, 500, 0, 0]
  Cam { unit: :quarter, steps: edges.map(edge => Step { depth: 0, edge }), offset }
}

test "each unit counts its share of 12:59 and of 1:00" {
  expect Unit.all.map(unit => unit.blows_at(hour - 1)) == [12, 6, 14]
  expect Unit.all.map(unit => unit.blows_at(hour)) == [1, 0, 0]
}

test "a step arrives at its own edge" {
  cam = uneven_cam(offset: 0)
  expect cam.step_at(900_499) == 0 and cam.step_at(900_500) == 1
  expect cam.step_at(-301) == 3 and cam.step_at(-300) == 0
  expect cam.next_edge(-300) == 900_500 and cam.next_edge(2_700_000) == 3_599_700
}

test "the step changes at the next edge, and not before" (offset: Shift, time: Time) {
  cam = uneven_cam(offset)
  edge = cam.next_edge(time)
  expect cam.step_at(edge - 1) == cam.step_at(time)
  expect cam.step_at(edge) == (cam.step_at(time) + 1) % 4
}

test "every step in a span is visited, even across twelve o'clock" {
  var visited = List<(Int, Int)>()
  plain_sweep.each_step(
    uneven_cam(offset: 0),
    -1000,
    900_500,
    (step, angle) => visited.push((step, angle)),
  )
  expect visited == [(3, -1000), (0, -300), (1, 900_500)]
}
