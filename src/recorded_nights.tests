// Twelve nights, compared with how they went when they were recorded.
import crc
import ./kitchens { alone, scrambled, with_habits }
import ./night { Night }
import ./service { Service }
import ./setup { Setup }
import ./worker { Task }

// The words for a task that the checksums were made with.
fn as_recorded(task: Task) -> Text {
  match task {
    :idle | :dish(_) => "{task}"
    :to_walk_in(_) => "storming"
    :in_walk_in(_) => "cooling"
  }
}

// Two checksums. The first is of what happened, down to every cook's tile, task and temper in every
// tick. The second is of what was blamed for it.
fn fingerprint(kitchen: Setup) -> (u32, u32) {
  var service = Service.new(kitchen, Night { seed: 7, day: :saturday }.orders()), story = ""
  while not service.is_over() {
    for person in service.workers {
      story.add("{person.tile} {as_recorded(person.task)} {person.temper()} ")
    }

    service.tick()
  }

  for order in service.rail.tickets { story.add("{order.plates} {order.status} ") }
  for slip in service.slips { story.add("{slip.at} {slip.id} {slip.ahead} ") }
  for trip in service.trips { story.add("{trip.at} {trip.cook} ") }
  blame = "{service.slips.map(slip => slip.holdup)} {service.trips.map(trip => trip.grievance)}"
  (crc.crc32(0, "{story}{service.collisions}"), crc.crc32(0, blame))
}

// Record a night's first checksum again only for a change that's meant to alter how service runs.
test "with no spot moved and no breaks set, service goes as it was recorded" {
  kitchens = [Setup.new(), alone(:bo), scrambled(0), scrambled(1), scrambled(2), scrambled(3)]
  nights = kitchens.map(kitchen => fingerprint(kitchen))
  expect nights.map(((story, _)) => story)
    == [1047279065, 1654190545, 3337362164, 1811535001, 2638272344, 2151410487]
  expect nights.map(((_, blame)) => blame)
    == [2195920009, 2394054200, 440297367, 394596094, 3900689680, 3855615106]
}

test "with spots and breaks, service goes as it was recorded" {
  nights = List.filled_by(6, seed => fingerprint(with_habits(scrambled(seed), seed)))
  expect nights.map(((story, _)) => story)
    == [3434145741, 1529885568, 4035154270, 1021519968, 3736798468, 3509140326]
  expect nights.map(((_, blame)) => blame)
    == [308735966, 2413861537, 2188732425, 1710867848, 1487117298, 1676156598]
}
