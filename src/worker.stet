// A cook during service: where they are, what they're doing and how near they are to boiling over.
import ./crew { Cook }
import ./dish { DishId }
import ./floor { Tile }

pub const boiling_point = 1000

// These are in points of temper. The walk-in, heat and crowding act once a tick.
const walk_in_relief = 50
pub const bearable_heat = 3
const bump_points = 40
const crowding_points = 8

// A temper often settles by a single point, so its causes' shares of that need a finer unit.
const grains_per_point = 1_000_000

// Why a cook has left their work for the walk-in.
pub type Absence = boiled_over | on_break

pub type Task = idle | dish(DishId) | to_walk_in(Absence) | in_walk_in(Absence)

pub type Grievance = heat | collisions | crowding

pub type Worker {
  pub readonly cook: Cook,
  pub readonly tile: Tile,
  pub readonly task: Task = :idle,
  points: Size = 0,
  // How much of that temper came from the heat, and from sharing a tile. The rest came from bumps.
  heat_grains: Size = 0,
  crowding_grains: Size = 0,
  // What did the most to send them to the walk-in, the last time that they boiled over.
  pub readonly grievance: Grievance = :heat,
  // Who they've just run into. They squeeze past on their next step.
  pub readonly blocked_by: Cook? = none,
}
  // A break lasts until the cook is completely calm.
  claim every pub method {
    if (old self).is_on_break() and not @is_on_break() { @points == 0 }
  }
  // Once a cook has boiled over, only the walk-in calms them.
  claim every pub method {
    if old @points >= boiling_point and (old @task) is not :in_walk_in(_) {
      @points >= boiling_point
    }
  }

pub fn Worker.new(cook: Cook, tile: Tile) -> Worker { Worker { cook, tile } }

pub fn Worker.temper(self) -> Int { @points }

pub fn Worker.is_cooling_off(self) -> Bool {
  claim result == (@task is :to_walk_in(_) or @task is :in_walk_in(_))

  @task is :to_walk_in(_) | :in_walk_in(_)
}

pub fn Worker.is_on_break(self) -> Bool {
  // A cook who's on a break counts as cooling off.
  claim if result { @is_cooling_off() }

  @task is :to_walk_in(:on_break) | :in_walk_in(:on_break)
}

pub fn Worker.take_job(edit self, id: DishId) {
  proved require @task == :idle

  @task = :dish(id)
}

pub fn Worker.finish_job(edit self) {
  proved require @task is :dish(_)

  @task = :idle
}

// Mild heat lets a temper settle, unless it has boiled over, and anything more raises it.
pub fn Worker.feel_heat(edit self, heat: Int) {
  claim (@temper() > old @temper()) == (heat > 3)

  if heat > bearable_heat {
    rise = max((heat - bearable_heat) * @cook.heat_percent / 100, 1)
    @points += rise
    @heat_grains += rise * grains_per_point
  } else if @points < boiling_point {
    @calm_down(bearable_heat - heat)
  }
}

pub fn Worker.feel_bump(edit self) {
  claim @temper() > old @temper()

  @points += bump_points * @cook.bump_percent / 100
}

pub fn Worker.feel_crowding(edit self) {
  claim @temper() > old @temper()

  rise = crowding_points * @cook.bump_percent / 100
  @points += rise
  @crowding_grains += rise * grains_per_point
}

pub fn Worker.run_into(edit self, other: Cook) {
  @blocked_by = other
  @feel_bump()
}

pub fn Worker.step_to(edit self, tile: Tile) {
  @tile = tile
  @blocked_by = none
}

// All the parts of the temper shrink in proportion.
fn Worker.calm_down(edit self, relief: Size) {
  after = max(@points - relief, 0)
  @heat_grains = if after == 0 { 0 } else { @heat_grains * after / @points }
  @crowding_grains = if after == 0 { 0 } else { @crowding_grains * after / @points }
  @points = after
}

// The heat is weighed against the other two parts together.
fn Worker.main_grievance(self) -> Grievance {
  bump_grains = @points * grains_per_point - @heat_grains - @crowding_grains
  if @heat_grains >= bump_grains + @crowding_grains { return :heat }
  if @crowding_grains > bump_grains { :crowding } else { :collisions }
}

// Drops any job, which another cook of that station can then pick up.
pub fn Worker.storm_off(edit self) {
  proved require not @is_cooling_off()
  claim @is_cooling_off()

  @task = :to_walk_in(:boiled_over)
  @grievance = @main_grievance()
  @blocked_by = none
}

pub fn Worker.begin_break(edit self) {
  proved require @task == :idle
  claim @is_on_break()

  @task = :to_walk_in(:on_break)
}

pub fn Worker.enter_walk_in(edit self) {
  proved require @task is :to_walk_in(_)

  if @task is :to_walk_in(absence) { @task = :in_walk_in(absence) }
}

pub fn Worker.cool_down(edit self) {
  proved require @task is :in_walk_in(_)

  // Nobody comes back before they're calm.
  claim @task == if @temper() == 0 { :idle } else { old @task }

  @calm_down(walk_in_relief)
  if @temper() == 0 { @task = :idle }
}

test "the same heat and the same bump wear different cooks down differently" {
  var ada = Worker.new(:ada, floor.door), bo = Worker.new(:bo, floor.door)
  for _ in 0..4 {
    ada.feel_heat(13)
    bo.feel_heat(13)
  }

  ada.feel_bump()
  bo.feel_bump()
  ada.storm_off()
  bo.storm_off()
  expect ada.temper() == 28 + 64 and ada.grievance == :collisions
  expect bo.temper() == 56 + 28 and bo.grievance == :heat
}

test "a temper settles away from the stoves, but never below calm" {
  var bo = Worker.new(:bo, floor.door)
  bo.feel_bump()
  bo.feel_heat(0)
  expect bo.temper() == 25
  for _ in 0..20 { bo.feel_heat(0) }
  expect bo.temper() == 0
}

test "settling down doesn't change what's to blame" {
  var bo = Worker.new(:bo, floor.door), ada = Worker.new(:ada, floor.door)
  bo.feel_heat(53)
  bo.feel_bump()
  ada.feel_heat(53)
  ada.feel_bump()
  for _ in 0..20 {
    bo.feel_heat(0)
    ada.feel_heat(0)
  }

  bo.storm_off()
  ada.storm_off()
  expect bo.temper() == 70 + 28 - 60 and bo.grievance == :heat
  expect ada.temper() == 35 + 64 - 60 and ada.grievance == :collisions
}

test "settling down a point at a time doesn't either" {
  var bo = Worker.new(:bo, floor.door)
  bo.feel_heat(33)
  bo.feel_bump()
  for _ in 0..20 { bo.feel_heat(2) }
  bo.storm_off()
  expect bo.temper() == 42 + 28 - 20 and bo.grievance == :heat
}
