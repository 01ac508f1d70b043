test "deeds pile up, and only a hat comes off again" {
  var look = Look {}
  look.undergo(:mishap(:wine))
  look.undergo(:haircut(:bobbed))
  look.undergo(:borrow(:fez))
  expect look == Look { marks: Marks.of([Mark.wine]), hair: :bobbed, hat: :fez }
  look.undergo(:hang_up(:fez))
  expect look == Look { marks: Marks.of([Mark.wine]), hair: :bobbed }
}

test "no haircut makes hair longer" {
  var look = Look { hair: :cropped }
  look.undergo(:haircut(:bobbed))
  expect look.hair == :cropped
}

test "stains and haircuts show who is older, and hats don't" {
  stained = Look { marks: Marks.of([Mark.wine]) }
  expect Look {}.can_age_into(stained) and not stained.can_age_into(Look {})
  expect not stained.can_age_into(Look { marks: Marks.of([Mark.soot, Mark.egg]) })
  expect not Look { hair: :bobbed }.can_age_into(stained)
  expect Look { hat: :fez }.can_age_into(Look {})
}
