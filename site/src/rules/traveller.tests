test "a traveller finishes one path before starting another" {
  network = Network(Path.all)
  var traveller = Traveller(:market)
  expect traveller.set_out(network, :welfare) == :gate_road
  traveller.roll(40)
  expect traveller.metres_left(network, :welfare) == 25 + 60
  expect traveller.set_out(network, :yard) is none and not traveller.is_at(:front_gate)
  traveller.roll(40)
  expect traveller.is_at(:front_gate) and traveller.set_out(network, :welfare) == :welfare_road
}

test "a traveller with no route stays put" {
  var traveller = Traveller(:market)
  expect traveller.set_out(Network([Path.gate_road]), :welfare) is none
  expect traveller.is_at(:market)
}
