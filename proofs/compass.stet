// Lemmas about the compass's coverage.

part of compass

spec fn outnumber(good: [Vec3<F64>], stray: [Vec3<F64>], target: Vec3<F64>) -> Bool {
  good.count(direction => is_near(direction, target))
    > stray.count(direction => is_near(direction, target))
}

proof fn counts_agree(target: Vec3<F64>, fields: [Vec3<F64>], limits: FitLimits) {
  spec near = coverage.fields_near(target, fields)
  claim fields
      .filter(field => is_on_sphere(field, limits))
      .map(field => field.normalize_or_zero())
      .count(direction => is_near(direction, target))
    == near.count(field => is_on_sphere(field, limits))
  claim fields
      .filter(field => not is_on_sphere(field, limits))
      .map(field => field.normalize_or_zero())
      .count(direction => is_near(direction, target))
    == near.size - near.count(field => is_on_sphere(field, limits))
}
