// A cook during service.
import ./crew { Cook }
import ./dish { DishId }
import ./floor { Tile }

pub type Task = idle | dish(DishId)

pub type Worker { pub readonly cook: Cook, pub tile: Tile, pub readonly task: Task = :idle }

pub fn Worker.new(cook: Cook, tile: Tile) -> Worker { Worker { cook, tile } }

pub fn Worker.take_job(edit self, id: DishId) {
  require @task == :idle

  @task = :dish(id)
}

pub fn Worker.finish_job(edit self) {
  require @task is :dish(_)

  @task = :idle
}
