import ./examples { Example }

test "a design is kept once, and an example that hasn't been changed isn't kept" {
  example = each(Example.all).design()
  (quick, slow) = (Design { ..example, interval: 2000 }, Design { ..example, interval: 60_000 })
  var shelf = Shelf()
  for design in [example, slow, quick, slow] { shelf.keep(design) }
  expect shelf.designs == [slow, quick]
}
