// The words are written out here, since the screens' tests take theirs from this module.

test full {
  :cooling_off(:bo, :heat), :salmon       => "Bo was cooling off from the heat"
  :cooling_off(:bo, :collisions), :salmon => "Bo was cooling off from collisions"
  :cooling_off(:bo, :crowding), :salmon   => "Bo was cooling off from crowding"
  :on_break(:bo), :salmon                 => "Bo was on a break"
  :collision(:ada, :dot), :salmon         => "Ada ran into Dot"
  :busy(:cruz), :salmon                   => "Cruz was busy with other dishes"
  :no_pan, :salmon                        => "no pan was free at the range"
  :unfamiliar(:ada), :salmon              => "Ada doesn't know the range"
  :walking(:dot), :salmon                 => "Dot had to cross the kitchen"
}

test brief {
  :cooling_off(:bo, :heat), :burger => "Bo cooling off"
  :on_break(:bo), :burger           => "Bo on a break"
  :collision(:ada, :dot), :burger   => "Ada bumped Dot"
  :busy(:cruz), :burger             => "Cruz tied up"
  :no_pan, :burger                  => "grill full"
  :unfamiliar(:bo), :burger         => "Bo fumbling"
  :walking(:dot), :burger           => "Dot walking over"
}
