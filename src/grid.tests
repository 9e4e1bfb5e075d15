test "every spot's name reads back, in either case" {
  for spot in 0..spot_count {
    expect parse_spot(name(spot)) == spot
    expect parse_spot(name(spot).lower_ascii()) == spot
  }

  expect name(0) == "A1" and name(spot_count - 1) == "Y20"
}

test "nothing off the hillside has a name" {
  text = each("", "A", "7", "A0", "A21", "Z1", "@1", "A-1", "A+1", "é1", "A99999999999999999999")
  expect parse_spot(text) is none
}

test "neighbors are one step away, and don't wrap around a wall" {
  for cell in 0..cell_count {
    touching = List.filled_by(cell_count, other => other).filter(other => {
      (other % width - cell % width).abs() + (other / width - cell / width).abs() == 1
    })

    expect Direction.all.filter_map(direction => neighbor(cell, direction)).sorted() == touching
  }
}
