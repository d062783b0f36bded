import ./parts { clockwise, counterclockwise, link, mesh, train_of }

fn Train.speeds(self) -> List<Speed> { @follow().map(motion => motion.speed) }

test "external gears and crossed belts reverse the motion" {
  coupling = each(Coupling.external_mesh, Coupling.crossed_belt)
  expect train_of(2, [link(coupling, (0, 12), (1, 36))], [(0, clockwise(100))]).speeds()
    == [clockwise(100), counterclockwise(100, 3)]
}

test "ring gears, chains and belts keep its direction" {
  coupling = each(Coupling.internal_mesh, Coupling.chain, Coupling.belt)
  expect train_of(2, [link(coupling, (0, 12), (1, 36))], [(0, clockwise(100))]).speeds()
    == [clockwise(100), clockwise(100, 3)]
}

test "an idler changes only the direction" {
  links = [mesh((0, 12), (1, 17)), mesh((1, 17), (2, 24))]
  expect train_of(3, links, [(0, clockwise(100))]).speeds()[2] == clockwise(50)
}

test "stages multiply, whichever way round they're entered" {
  links = [mesh((0, 60), (1, 12)), mesh((1, 36), (2, 12))]
  expect train_of(3, links, [(2, clockwise(100))]).follow()[0]
    == Motion { speed: clockwise(20, 3), origin: 2, motor: 0, path: [1, 0] }
}

test "each motor drives its own shafts, and the rest are turned by hand" {
  links = [mesh((0, 10), (1, 20)), mesh((2, 10), (3, 20)), mesh((4, 10), (5, 20))]
  motions = train_of(6, links, [(4, clockwise(8)), (3, clockwise(5))]).follow()
  expect motions.map(motion => motion.motor) == [none, none, 1, 1, 0, 0]
  expect motions.map(motion => motion.origin) == [0, 0, 3, 3, 4, 4]
}

expect train_of(0, [], []).follow().is_empty()
