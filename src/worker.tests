import random

test "whatever a cook goes through, the larger part of their temper gets the blame" (
  cook: Cook,
  seed: u64,
) {
  // The model follows the temper, and works out the heat's part of it without rounding.
  var person = Worker.new(cook, floor.door), rng = random.new(seed), from_heat = 0.0
  for _ in 0..500 {
    before = F64(person.temper())
    person.feel_heat(rng.below(10))
    after = F64(person.temper())
    from_heat = if after >= before {
      from_heat + after - before
    } else {
      from_heat * after / before
    }

    if rng.chance(0.04) { person.feel_bump() }
    if rng.chance(0.08) { person.feel_elbow() }

    var leaver = copy person
    leaver.storm_off()
    from_collisions = F64(person.temper()) - from_heat
    if from_heat > from_collisions + 0.001 { expect leaver.grievance == :heat }
    if from_collisions > from_heat + 0.001 { expect leaver.grievance == :collisions }
  }
}
