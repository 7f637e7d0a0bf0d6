fn machine_for(number: Int, difficulty: Difficulty) -> Frozen<Machine> {
  new_job(number, difficulty).evidence.bench.machine
}

test "a number always gives the same job" (number: Int, difficulty: Difficulty) {
  expect new_job(number, difficulty) == new_job(number, difficulty)
}

test "parts are listed in reading order, and fill each row" (number: Int, difficulty: Difficulty) {
  var row = 0, left = 0
  for part in machine_for(number, difficulty).parts {
    expect part.place.row == row and part.place.left == left
    expect part.place.right - left >= 3
    left = part.place.right
    if left == columns {
      row += 1
      left = 0
    }
  }

  expect left == 0 and row == row_sizes(difficulty).size
}

test "each row has a part that lies under two" (number: Int, difficulty: Difficulty) {
  parts = machine_for(number, difficulty).parts
  for row in 1..row_sizes(difficulty).size {
    above = parts.filter(part => part.place.row == row - 1)
    expect parts.any(part => {
      part.place.row == row and above.count(upper => upper.place.covers(part.place)) >= 2
    })
  }
}

test "only a part that lies directly on another presses on it" (number: Int, level: Difficulty) {
  machine = machine_for(number, level)
  for id, part in machine.parts {
    for presser in part.pressed_by {
      expect machine.covers(presser, id) and machine.parts[presser].place.row + 1 == part.place.row
    }
  }
}

test "every part but a cover has screws, for different motions" (number: Int, level: Difficulty) {
  machine = machine_for(number, level)
  for id, part in machine.parts {
    motions = machine.holes.filter(hole => hole.part == id).map(hole => hole.motion)
    expect motions.is_empty() == (part.place.row == 0)
    expect Set.of(motions).size == motions.size
  }
}

test "a product has sixteen different names, and each fits the narrowest part" {
  product = catalog.products[each(0..catalog.products.size)]
  names = product.cover_names() + product.inner_parts().map(((name, _)) => name)
  expect product.cover_names().size == 4 and Set.of(names).size == 16
  expect names.all(name => name.size <= 11)
}
