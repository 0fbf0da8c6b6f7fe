fn portion(liters: Volume, fat: Content, protein: Content) -> Portion {
  Portion { liters, quality: Quality { fat, protein } }
}

expect blend([]) is none
expect blend([portion(0, 4, 3)]) is none

test "a large collection counts for more than a small one" {
  expect blend([portion(3000, 4, 3), portion(1000, 5, 3.8)]) == Quality { fat: 4.25, protein: 3.2 }
}

test "half a hundredth is rounded up, and less is rounded down" {
  expect blend([portion(100, 4, 3), portion(100, 4.01, 3)])?.fat == 4.01
  expect blend([portion(101, 4, 3), portion(100, 4.01, 3)])?.fat == 4
}

test "a blend is never richer or poorer than all that went into it" (portions: List<Portion>) {
  quality = blend(portions) else return
  expect portions.any(it => it.quality.fat <= quality.fat)
  expect portions.any(it => it.quality.fat >= quality.fat)
  expect portions.any(it => it.quality.protein <= quality.protein)
  expect portions.any(it => it.quality.protein >= quality.protein)
}
