// Decides who takes a break, and when.
part of service

// A cook doesn't leave if a dish will need them within this many ticks.
pub const break_notice = 2 * night.ticks_per_minute

// A cook began a break in the tick that ended at `at`.
pub data Break { at: Int, cook: Cook }

// Call this just after the jobs are handed out, so that work comes first.
fn Service.offer_break(edit self) {
  if @workers.any(person => person.is_on_break) { return }

  // The workers are in order of name, and the first wins a tie.
  index = List
      .filled_by(@workers.size, at => Size(at))
      .filter(at => @wants_break(@workers[at]) and not @is_needed_soon(@workers[at].cook))
      .max_by(at => @workers[at].temper())
    else return
  @workers[index].begin_break()
  @breaks.push(Break { at: @now + 1, cook: @workers[index].cook })
}

fn Service.wants_break(self, person: Worker) -> Bool {
  percent = @setup.break_setting(person.cook).percent else return false
  person.task == :idle and person.temper() >= worker.boiling_point * percent / 100
}

fn Service.is_needed_soon(self, cook: Cook) -> Bool {
  @rail.unfinished().any(id => {
    food = @rail.dish(id)
    @setup.covers(cook, food.item.stove)
      and @needed_in(food) <= break_notice
      and @worker_on(id) is none
      and not @lacks_pan(food)
  })
}
