// Decides who takes a break, and when.
part of service

// A cook doesn't leave if a dish will need them within this many ticks.
pub const break_notice = 2 * night.ticks_per_minute

// A cook began a break in the tick that ended at `at`.
pub data Break { at: Int, cook: Cook }

pub spec fn has_reached_setting(person: Worker, kitchen: Setup) -> Bool {
  match kitchen.break_settings[Int(person.cook)] {
    :no_breaks => false
    :at_80 => person.temper() >= 800
    :at_60 => person.temper() >= 600
    :at_40 => person.temper() >= 400
    :at_20 => person.temper() >= 200
  }
}

// The dish has no cook, and within two minutes it will need one to start it or to carry on with it.
spec fn Service.is_coming_up(self, id: DishId) -> Bool {
  @rail.needs(id)
    and (every person in @workers { person.task != :dish(id) })
    and match @rail.dish(id).stage() {
      :unstarted => @rail.dish(id).start <= @now + 12 and @has_free_pan(@rail.dish(id).item.stove)
      :cooking => @rail.dish(id).done + 12 >= @rail.dish(id).plate_from()
      else => true
    }
}

spec fn Service.has_no_new_break(self, before: Service) -> Bool {
  @workers.size == before.workers.size and every index, person in @workers {
    if person.is_on_break() { before.workers[index].is_on_break() }
  }
}

// Call this just after the jobs are handed out, so that work comes first.
fn Service.offer_break(edit self) {
  // A cook who has just been given a job keeps it.
  claim @workers.size == old @workers.size
  claim every index, before in old @workers {
    @workers[index] == before
      or @workers[index].is_on_break()
        and before.task == :idle
        and has_reached_setting(before, @setup)
  }

  // Nobody walks away from a dish that's about to need them.
  claim every index, before in old @workers {
    every id: DishId {
      if (old self).is_coming_up(id) and @setup.covers(before.cook, @rail.dish(id).item.stove) {
        @workers[index] == before
      }
    }
  }

  if @workers.any(person => person.is_on_break()) { return }

  // The workers are in order of name, and the first wins a tie.
  index = List
      .filled_by(@workers.size, at => Size(at))
      .filter(at => @wants_break(@workers[at]) and not @is_needed_soon(@workers[at].cook))
      .max_by(at => @workers[at].temper())
    else return
  @workers[index].begin_break()
  @breaks.push(Break { at: @now + 1, cook: @workers[index].cook })
}

fn Service.wants_break(self, person: Worker) -> Bool {
  percent = @setup.break_setting(person.cook).percent else return false
  person.task == :idle and person.temper() >= worker.boiling_point * percent / 100
}

fn Service.is_needed_soon(self, cook: Cook) -> Bool {
  @rail.unfinished().any(id => {
    food = @rail.dish(id)
    @setup.covers(cook, food.item.stove)
      and @needed_in(food) <= break_notice
      and @worker_on(id) is none
      and not @lacks_pan(food)
  })
}
