// The equipment that the player places. Every dish begins at the shelf and is cooked at a stove.

// `heat` is what a lit stove adds to the tiles around it.
pub table Station | title: Str | heat: Size {
  grill           | "Grill"    | 6
  range           | "Range"    | 5
  oven            | "Oven"     | 4
  fryer           | "Fryer"    | 4
  pots            | "Pots"     | 3
  shelf           | "Shelf"    | 0
}

pub const stoves: List<Station> = [:grill, :range, :oven, :fryer, :pots]
pub const pans_per_stove = 2
