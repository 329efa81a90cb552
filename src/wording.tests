// The words are written out here, since the screens' tests take theirs from this module.

test full {
  :cooling_off(:bo, :heat), :salmon       => "Bo was cooling off from the heat"
  :cooling_off(:bo, :collisions), :salmon => "Bo was cooling off from collisions"
  :collision(:ada, :dot), :salmon         => "Ada ran into Dot"
  :busy(:cruz), :salmon                   => "Cruz was busy with other dishes"
  :no_pan, :salmon                        => "no pan was free at the range"
  :unfamiliar(:ada), :salmon              => "Ada doesn't know the range"
  :walking(:dot), :salmon                 => "Dot had to cross the kitchen"
}

test brief {
  :cooling_off(:bo, :heat), :burger => "Bo cooling off"
  :collision(:ada, :dot), :burger   => "Ada bumped Dot"
  :busy(:cruz), :burger             => "Cruz tied up"
  :no_pan, :burger                  => "grill full"
  :unfamiliar(:bo), :burger         => "Bo fumbling"
  :walking(:dot), :burger           => "Dot walking over"
}

test "the advice is about what went wrong" {
  expect advice(:cooling_off(:bo, :heat), :gratin).starts_with("Give Bo a cooler spot")
  expect advice(:cooling_off(:bo, :collisions), :gratin).starts_with("Clear Bo's aisle")
  expect advice(:collision(:ada, :dot), :gratin).starts_with("Move the spot where Dot stands")
  expect advice(:busy(:cruz), :gratin).starts_with("Put another cook on the oven")
  expect advice(:no_pan, :gratin).starts_with("Start fewer orders")
  expect advice(:unfamiliar(:bo), :gratin).starts_with("Leave the oven to a cook who knows it")
  expect advice(:walking(:dot), :gratin).starts_with("Bring Dot's stations closer")
}
