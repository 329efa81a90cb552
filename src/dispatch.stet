// Decides who does what next.
part of service

// A cook who's this many ticks early for a job waits for it, rather than pacing to and fro.
const ticks_worth_waiting = 3

pub fn Service.worker_on(self, id: DishId) -> Size? {
  @workers.find_where(each_worker => each_worker.task == :dish(id))
}

// A dish has a pan from when a cook is sent for it until it has been plated.
spec fn Service.has_pan(self, id: DishId, stove: Station) -> Bool {
  @rail.needs(id)
    and @rail.dish(id).item.stove == stove
    and @rail.dish(id).stage() != :carrying
    and (@rail.dish(id).done > 0 or any person in @workers { person.task == :dish(id) })
}

// No more than one of the stove's two pans is taken.
spec fn Service.has_free_pan(self, stove: Station) -> Bool {
  every first: DishId {
    every second: DishId {
      if @has_pan(first, stove) and @has_pan(second, stove) { first == second }
    }
  }
}

// The dishes that have one of a stove's pans. It's reserved as soon as a cook is sent to the shelf.
pub fn Service.pans(self, stove: Station) -> List<DishId> {
  claim every id: DishId { result.has(id) == @has_pan(id, stove) }
  claim every at, id in result {
    every earlier in 0..at { result[earlier] != id }
  }

  @rail.unfinished().filter(
    id => @rail.dish(id).item.stove == stove and match @rail.dish(id).stage() {
      :unstarted => @worker_on(id) is not none
      :hauling | :prepping | :cooking | :plating => true
      :carrying | :ready => false
    }
  )
}

fn Service.lacks_pan(self, food: Dish) -> Bool {
  claim if result { not @has_free_pan(food.item.stove) }

  spec taken = @pans(food.item.stove)
  prove if taken.size >= 2 {
    @has_pan(taken[0], food.item.stove)
      and @has_pan(taken[1], food.item.stove)
      and taken[0] != taken[1]
  }

  food.stage() == :unstarted and @pans(food.item.stove).size >= pans_per_stove
}

// How soon a dish needs a cook.
fn Service.needed_in(self, food: Dish) -> Int {
  match food.stage() {
    :unstarted => food.start - @now
    :cooking => food.plate_from() - food.done
    :hauling | :prepping | :plating | :carrying | :ready => 0
  }
}

// Where a dish's cook has to go next.
fn destination(food: Dish) -> Place {
  match food.stage() {
    :unstarted => :station(:shelf)
    :hauling | :prepping | :cooking | :plating => :station(food.item.stove)
    :carrying | :ready => :pass
  }
}

// Returns the worker who would take a dish, if it has a pan and no cook yet.
fn Service.free_worker(self, id: DishId) -> Size? {
  claim if result is some(index) { index < @workers.size and @workers[index].task == :idle }
  claim if result is some(index) {
    @setup.covers(@workers[index].cook, @rail.dish(id).item.stove)
  }

  // A dish that could be started goes without only if none of its stove's cooks is free.
  claim if result is none and @is_left_waiting(id) {
    every person in @workers {
      if @setup.covers(person.cook, @rail.dish(id).item.stove) { person.task != :idle }
    }
  }

  food = @rail.dish(id)
  if @worker_on(id) is not none or @lacks_pan(food) { return none }
  @setup.cooks_at(food.item.stove)
    .filter_map(cook => @workers.find_where(other => other.cook == cook and other.task == :idle))
    .first()
}

// The lowest goes first. Started dishes come first, whatever their tables, and then the unstarted
// ones, from the oldest table on. After that, it's whichever has the most work left.
fn Service.priority(self, id: DishId) -> (Bool, Int, Int) {
  food = @rail.dish(id)
  if food.stage() == :unstarted {
    (true, id.ticket, -food.left())
  } else {
    (false, 0, -food.left())
  }
}

// The dish's start time has come and it could have a pan, but nobody has been sent for it.
spec fn Service.is_left_waiting(self, id: DishId) -> Bool {
  @rail.needs(id)
    and @rail.dish(id).done == 0
    and @rail.dish(id).start <= @now
    and @has_free_pan(@rail.dish(id).item.stove)
    and every person in @workers { person.task != :dish(id) }
}

// The job isn't the start of a dish for a younger table than this dish's.
spec fn Service.may_precede(self, job: DishId, id: DishId) -> Bool {
  @rail.needs(job) and (@rail.dish(job).done > 0 or job.ticket <= id.ticket)
}

// A job is handed out only once it's needed. A cook who was tied to a later one could wait forever
// for a start that keeps slipping because they're waiting.
fn Service.hand_out_jobs(edit self) {
  proved require @is_between_ticks()

  // Only an idle cook gets a job, so nobody is called out of the walk-in.
  claim @workers.size == old @workers.size
  claim every index, before in old @workers {
    @workers[index].cook == before.cook and (before.task == :idle or @workers[index] == before)
  }

  // Breaks are offered afterward.
  claim @has_no_new_break(old self)

  // No cook is sent to start a dish while one of an older table's that they could start is waiting.
  // Nor do they stay idle.
  claim every index, person in @workers {
    every id: DishId {
      if (old @workers)[index].task == :idle
          and @is_left_waiting(id)
          and @setup.covers(person.cook, @rail.dish(id).item.stove) {
        person.task is :dish(job) and @may_precede(job, id)
      }
    }
  }

  jobs = @rail.unfinished().sorted_by(id => @priority(id))
  prove every at, id in jobs {
    every earlier in 0..at {
      if @rail.dish(id).done == 0 { @may_precede(jobs[earlier], id) }
    }
  }

  for at, id in jobs {
    invariant every index, person in @workers {
      if (old @workers)[index].task == :idle {
        person.task == :idle
          or person.task is :dish(job) and every later in at..jobs.size {
            if @rail.dish(jobs[later]).done == 0 { @may_precede(job, jobs[later]) }
          }
      }
    }

    invariant every index, person in @workers {
      every earlier in 0..at {
        if (old @workers)[index].task == :idle
            and @is_left_waiting(jobs[earlier])
            and @setup.covers(person.cook, @rail.dish(jobs[earlier]).item.stove) {
          person.task is :dish(job) and @may_precede(job, jobs[earlier])
        }
      }
    }

    if @needed_in(@rail.dish(id)) <= 0 and @free_worker(id) is some(index) {
      @workers[index].take_job(id)
    }
  }
}

// An idle cook sets out in time for their next job, or else goes back to their waiting spot.
// Returns none if they should stay where they are.
fn Service.idle_destination(self, index: Size) -> Place? {
  idler = @workers[index]
  coming = @rail.unfinished().filter(id => @free_worker(id) == index).map(id => @rail.dish(id))
  if coming.min_by(food => @needed_in(food)) is some(food) {
    spare = @needed_in(food) - @routes.distance(idler.tile, destination(food))
    if spare <= 0 { return destination(food) }
    if spare <= ticks_worth_waiting { return none }
  }

  spot = @setup.waiting_spot(idler.cook) else panic("only cooks who have a station come to work")
  :waiting_spot(spot)
}
