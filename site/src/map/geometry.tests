import ../rules/routes { Network }

test "a traveller is drawn moving from the end that they left, whichever end that is" {
  var traveller = Traveller(:old_oak)
  _ = traveller.set_out(Network(Path.all), :welfare)
  expect position(traveller, 0.0).text() == "320.0 295.0"
  expect position(traveller, 27.5).text() == "270.0 320.0"
  expect position(traveller, 999.0).text() == "120.0 395.0"
}
