import ./garden { Garden }

test "a chore that the child chose for a withering plant isn't done to the next one" {
  var garden = Garden(6)
  garden.toggle_help()
  garden.run_for(5)
  garden.replant()
  garden.toggle_help()
  while garden.stature > 0 { garden.step() }
  expect garden.child.activity is not :reaching(_)
}
