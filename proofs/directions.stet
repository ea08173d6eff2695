// Why the counts near each probe decide coverage as the rules do.

part of directions

proof fn counts_agree(target: Vec3<F64>, fields: [Vec3<F64>], max_scatter: ScatterLimit) {
  spec near = coverage.fields_near(target, fields)
  spec good = fields.filter(field => is_on_sphere(field, max_scatter))
  spec stray = fields.filter(field => not is_on_sphere(field, max_scatter))
  claim probes.count_near(directions_of(good), target)
    == near.count(field => coverage.is_on_sphere(field, max_scatter))
  claim probes.count_near(directions_of(stray), target)
    == near.size - near.count(field => coverage.is_on_sphere(field, max_scatter))
}

proof fn one_is_enough(
  target: Vec3<F64>,
  good: [Vec3<F64>],
  fields: [Vec3<F64>],
  max_scatter: ScatterLimit,
) {
  require every kept in good {
    is_on_sphere(kept, max_scatter) and any field in fields { identical(kept, field) }
  }

  claim if probes.count_near(directions_of(good), target) > 0 {
    coverage.is_reached(target, fields, max_scatter)
  }
}
