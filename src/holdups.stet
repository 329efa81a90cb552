// Records why each table's slowest dish slipped, at the moment that it does.
part of service

pub type Holdup =
  | cooling_off(Cook, Grievance)
  | on_break(Cook)
  | collision(Cook, Cook)
  | busy(Cook)  // with another dish
  | no_pan
  | unfamiliar(Cook)  // with the stove
  | walking(Cook)     // to the dish, with empty hands

// In the tick that ended at `at`, this dish was its table's slowest and made no progress. So the
// table is served one tick later for each slip. `ahead` lists the table's dishes that will wait a
// tick longer on the pass for it. One that was stuck too, or that the chef held back, won't.
pub data Slip { at: Int, id: DishId, holdup: Holdup, ahead: List<Size> }

// Says why each dish that needs a cook didn't get one when the jobs were handed out.
fn Service.neglected(self) -> Map<DishId, Holdup> {
  waiting =
    @rail.unfinished().filter(id => @needed_in(@rail.dish(id)) <= 0 and @worker_on(id) is none)
  Map.of(waiting, id => (id, @why_neglected(@rail.dish(id))))
}

spec fn Service.is_cooking_on(self, id: DishId, stove: Station) -> Bool {
  @has_pan(id, stove) and @rail.dish(id).stage() == :cooking
}

fn Service.why_neglected(self, food: Dish) -> Holdup {
  claim match result {
    :no_pan => food.done == 0 and @pans(food.item.stove).size >= pans_per_stove
    :cooling_off(cook, grievance) => @setup.covers(cook, food.item.stove)
      and any absent in @workers {
        absent.cook == cook
          and absent.is_cooling_off()
          and not absent.is_on_break()
          and absent.grievance == grievance
      }
    :on_break(cook) => @setup.covers(cook, food.item.stove)
      and any absent in @workers { absent.cook == cook and absent.is_on_break() }
    :busy(cook) => @setup.covers(cook, food.item.stove) and every other in @workers {
      if @setup.covers(other.cook, food.item.stove) { not other.is_cooling_off() }
    }
    :collision(_, _) | :unfamiliar(_) | :walking(_) => false
  }

  // A break is never blamed for a dish that has no pan to start in.
  claim if result is :on_break(_) and food.done == 0 { @has_free_pan(food.item.stove) }

  // Nobody's cooling off is blamed for an unstarted dish while two others are cooking on its stove.
  claim if result is :cooling_off(_, _) | :on_break(_) and food.done == 0 {
    every first: DishId {
      every second: DishId {
        if @is_cooking_on(first, food.item.stove) and @is_cooking_on(second, food.item.stove) {
          first == second
        }
      }
    }
  }

  staff = @workers.filter(other => @setup.covers(other.cook, food.item.stove))
  if @blames_full_stove(food, staff) { return :no_pan }

  match staff.first_where(other => other.is_cooling_off()) {
    some(absent) if absent.is_on_break() => :on_break(absent.cook)
    some(absent) => :cooling_off(absent.cook, absent.grievance)
    none => :busy(@setup.cooks_at(food.item.stove)[0])
  }
}

// A dish that has no pan is put down to the full stove, unless it's a cook's boiling over that
// keeps it full: one of its pans needs a cook, all of its `staff` are away, and the first of them
// boiled over. A break doesn't count, since a cook may take one just because the dish has no pan.
fn Service.blames_full_stove(self, food: Dish, staff: [Worker]) -> Bool {
  if not @lacks_pan(food) { return false }

  cooking = @pans(food.item.stove).filter(id => @rail.dish(id).stage() == :cooking)
  prove every id: DishId { cooking.has(id) == @is_cooking_on(id, food.item.stove) }

  is_kept_full_by_temper = cooking.size < pans_per_stove
    and staff.all(other => other.is_cooling_off())
    and not staff[0].is_on_break()
  not is_kept_full_by_temper
}

// Call this between a tick's work and the chef's round, while `due` is still the old plan.
fn Service.record_slips(edit self, holdups: Map<DishId, Holdup>) {
  proved require @is_within_a_tick()
  claim @explains_new_plans()

  for number, order in @rail.tickets {
    invariant every earlier in 0..number {
      every food in @rail.tickets[earlier].dishes {
        if @rail.tickets[earlier].is_open() { @explains_table(earlier, @now + food.left()) }
      }
    }

    if not order.is_open() { continue }

    id = DishId { ticket: number, dish: order.slowest() }
    if @now + @rail.dish(id).left() > order.due {
      holdup = holdups.get(id) else panic("a dish that's needed either advances or is held up")
      @slips.push(Slip { at: @now, id, holdup, ahead: order.keeping_up(@now) })
      prove @explains_table(number, order.due + 1)
    }
  }
}
