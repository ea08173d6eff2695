// Ties the vector loop's arithmetic to the rules about fields.

part of posture

pub proof fn heading_follows_rules(
  heading: F32,
  speed: F32,
  settings: Settings,
  readings: Readings,
  sample: Int,
) {
  require is_motion(heading, speed, Model.new(settings), readings, sample)
  claim field_rules.suits(heading, settings, readings, sample)

  model = Model.new(settings)
  up = model.up(load(readings.gravity, sample))
  field = model.field(load(readings.field, sample))
  prove identical(up, field_rules.up_at(settings, readings, sample))
  prove identical(field, field_rules.field_at(settings, readings, sample))
  prove -180.0 <= model.declination <= 180.0
  prove model.is_plausible(up, field) == field_rules.is_plausible(settings, readings, sample)
  prove identical(heading, model.heading(up, field))
}
