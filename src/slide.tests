import ./samples { calf_slide }

test "the price holds within the tolerance, and on its edges" {
  expect calf_slide().price_change(10, each(1700, 1800, 1899.99, 1900)) == 0
}

test "the price slides from the edge of the tolerance" {
  expect calf_slide().price_change(10, 1950) == -40
  expect calf_slide().price_change(10, 1640) == 30
}

test "an average that would round to the edge still slides" {
  expect calf_slide().price_change(10, 1900.01) == -0.008
  expect calf_slide().price_change(10, 1699.99) == 0.005
}

test "the change is rounded once, to four places" {
  expect calf_slide().price_change(3, 571) == -2.6667
  expect calf_slide().price_change(3, 508) == 3.3333
}

test "a slide can go one way only" {
  slide = Slide { ..calf_slide(), premium_per_kg_under: 0 }
  expect slide.price_change(10, 1000) == 0
  expect slide.price_change(10, 1950) == -40
}

test "a cap stops the slide in both directions" {
  slide = Slide { ..calf_slide(), max_change: 50 }
  expect slide.price_change(10, 1950) == -40
  expect slide.price_change(10, 3000) == -50
  expect slide.price_change(10, 1000) == 50
}

test "a cap stops even the steepest slide" {
  steepest = Price.units(Int.max_value())
  slide = Slide {
    ..calf_slide(),
    discount_per_kg_over: steepest,
    premium_per_kg_under: steepest,
    max_change: 50,
  }

  expect slide.price_change(1, 200) == -50
  expect slide.price_change(1, 100) == 50
}

test "figures that don't fit are refused" {
  expect calf_slide().price_change(Int.max_value(), 1800) fails TooLarge {}
  steep = Slide { ..calf_slide(), discount_per_kg_over: Price.units(Int.max_value()) }
  expect steep.price_change(1, 200) fails TooLarge {}
}
