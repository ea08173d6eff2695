// Lemmas about the compass's coverage.

part of compass

spec fn outnumber(good: [Vec3<F64>], stray: [Vec3<F64>], target: Vec3<F64>) -> Bool {
  good.count(direction => is_near(direction, target))
    > stray.count(direction => is_near(direction, target))
}

proof fn counts_agree(target: Vec3<F64>, fields: [Vec3<F64>], max_scatter: ScatterLimit) {
  spec near = coverage.fields_near(target, fields)
  claim fields
      .filter(field => is_on_sphere(field, max_scatter))
      .map(field => field.normalize_or_zero())
      .count(direction => is_near(direction, target))
    == near.count(field => coverage.is_on_sphere(field, max_scatter))
  claim fields
      .filter(field => not is_on_sphere(field, max_scatter))
      .map(field => field.normalize_or_zero())
      .count(direction => is_near(direction, target))
    == near.size - near.count(field => coverage.is_on_sphere(field, max_scatter))
}

proof fn one_is_enough(
  target: Vec3<F64>,
  good: [Vec3<F64>],
  fields: [Vec3<F64>],
  max_scatter: ScatterLimit,
) {
  require every kept in good {
    is_on_sphere(kept, max_scatter) and any field in fields { identical(kept, field) }
  }

  claim if outnumber(good.map(field => field.normalize_or_zero()), [], target) {
    coverage.is_reached(target, fields, max_scatter)
  }
}
