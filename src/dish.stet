// The menu, and a dish's progress from the shelf to the pass. All times are in ticks.
import ./floor
import ./station { Station }

pub type Ticks = Int where 1 <= it <= 100

pub table Item | title: Str  | stove: Station | prep: Ticks | cook: Ticks | plate: Ticks {
  ribeye       | "Ribeye"    | :grill         | 4           | 46          | 3
  burger       | "Burger"    | :grill         | 4           | 28          | 3
  risotto      | "Risotto"   | :range         | 8           | 36          | 2
  salmon       | "Salmon"    | :range         | 4           | 22          | 3
  chicken      | "Chicken"   | :oven          | 4           | 54          | 3
  gratin       | "Gratin"    | :oven          | 4           | 34          | 2
  schnitzel    | "Schnitzel" | :fryer         | 5           | 18          | 2
  calamari     | "Calamari"  | :fryer         | 3           | 12          | 2
  ravioli      | "Ravioli"   | :pots          | 4           | 16          | 2
  mussels      | "Mussels"   | :pots          | 3           | 10          | 2
}

// A shortest walk never crosses a tile twice.
pub type Steps = Int where 0 <= it <= floor.columns * floor.rows

pub type Stage = unstarted | hauling | prepping | cooking | plating | carrying | ready

// A ticket's position on the rail, and a dish's position on that ticket.
pub data DishId { ticket: Size, dish: Size }

// `haul` is the walk from the shelf to the stove, and `carry` is the walk from there to the pass.
// `done` counts the ticks of work so far, and `start` is when the chef wants that work to begin.
// `worked_at` is when the latest of those ticks ended.
pub data Dish {
  item: Item,
  haul: Steps,
  carry: Steps,
  done: Size = 0,
  start: Int = 0,
  worked_at: Int? = none,
}

// Taking the ingredients off the shelf is the first tick.
fn Dish.prep_from(self) -> Int { 1 + @haul }
fn Dish.cook_from(self) -> Int { @prep_from() + @item.prep }
pub fn Dish.plate_from(self) -> Int { @cook_from() + @item.cook }
fn Dish.carry_from(self) -> Int { @plate_from() + @item.plate }

// How long the dish takes if nothing holds it up.
pub fn Dish.total(self) -> Int { @carry_from() + @carry }

pub fn Dish.left(self) -> Int {
  claim result == 1 + @haul + @item.prep + @item.cook + @item.plate + @carry - @done

  @total() - @done
}

pub fn Dish.stage(self) -> Stage {
  claim (result == :unstarted) == (@done == 0)
  claim (result == :ready) == (@done >= 1 + @haul + @item.prep + @item.cook + @item.plate + @carry)
  claim (result == :cooking) == (0 <= @done - (1 + @haul + @item.prep) < @item.cook)

  if @done == 0 { return :unstarted }
  if @done < @prep_from() { return :hauling }
  if @done < @cook_from() { return :prepping }
  if @done < @plate_from() { return :cooking }
  if @done < @carry_from() { return :plating }
  if @done < @total() { :carrying } else { :ready }
}

pub fn Dish.is_in_hand(self) -> Bool { @stage() is :hauling | :carrying }

test "a dish goes through its stages in order, for as long as the menu says" {
  stages = List.filled_by(22, done => Dish { item: :mussels, haul: 2, carry: 3, done }.stage())
  runs = stages.chunks_by(stage => stage).map(run => "{run[0]} {run.size}")
  expect runs.join(", ")
    == "unstarted 1, hauling 2, prepping 3, cooking 10, plating 2, carrying 3, ready 1"
}
