import random

test "whatever a cook goes through, the larger part of their temper gets the blame" (
  cook: Cook,
  seed: u64,
) {
  // The model follows the temper, and works out each cause's part of it without rounding.
  var person = Worker.new(cook, floor.door), rng = random.new(seed)
  var from_heat = 0.0, from_bumps = 0.0, from_sharing = 0.0
  sharing_chance = each(0.08, 0.2, 0.5)
  for _ in 0..500 {
    before = F64(person.temper())
    person.feel_heat(rng.below(10))
    warmed = F64(person.temper())
    if warmed >= before {
      from_heat += warmed - before
    } else {
      from_heat *= warmed / before
      from_bumps *= warmed / before
      from_sharing *= warmed / before
    }

    if rng.chance(0.04) { person.feel_bump() }
    bumped = F64(person.temper())
    from_bumps += bumped - warmed
    if rng.chance(sharing_chance) { person.feel_crowding() }
    from_sharing += F64(person.temper()) - bumped

    var leaver = copy person
    leaver.storm_off()
    if from_heat > from_bumps + from_sharing + 0.001 { expect leaver.grievance == :heat }
    if from_bumps + from_sharing > from_heat + 0.001 {
      expect leaver.grievance != :heat
      if from_bumps > from_sharing + 0.001 { expect leaver.grievance == :collisions }
      if from_sharing > from_bumps + 0.001 { expect leaver.grievance == :crowding }
    }
  }
}

// Ada takes 64 points from a bump, 12 from a tick of sharing a tile, and 1 from a tick at 4°.
fn ada_grievance(bumps: Int, shared_ticks: Int, hot_ticks: Int, cool_ticks: Int) -> Grievance {
  var ada = Worker.new(:ada, floor.door)
  for _ in 0..bumps { ada.feel_bump() }
  for _ in 0..shared_ticks { ada.feel_crowding() }
  for _ in 0..hot_ticks { ada.feel_heat(4) }
  for _ in 0..cool_ticks { ada.feel_heat(2) }
  ada.storm_off()
  ada.grievance
}

test ada_grievance {
  3, 16, 0, 0   => :collisions
  3, 16, 7, 50  => :collisions
  3, 17, 7, 50  => :crowding
  3, 17, 395, 0 => :crowding
  3, 17, 396, 0 => :heat
}
