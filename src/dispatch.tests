import ./kitchens { alone, rush }
import ./player { Player }
import ./screens { summary_on, waits_on }

test "a third dish waits for one of a stove's two pans" {
  var service = rush(Setup.new(), [[:burger], [:burger], [:burger]])
  while service.rail.tickets[0].dishes[0].stage() != :carrying {
    expect service.rail.tickets[2].dishes[0].stage() == :unstarted
    service.tick()
  }

  expect service.rail.tickets[1].dishes[0].stage() == :cooking
}

// The dishes that a cook takes up, in order. One that's left to cook comes up again to be plated.
fn jobs_of(cook: Cook, take service: Service) -> List<Item> {
  var jobs = List<Item>()
  while not service.is_over() {
    if service.worker(cook).task == :idle and with_jobs(service).worker(cook).task is :dish(id) {
      jobs.push(service.rail.dish(id).item)
    }

    service.tick()
  }

  jobs
}

test "a cook starts the oldest table's dish first, however short it is" {
  jobs = jobs_of(:ada, rush(alone(:ada), [[:burger], [:chicken], [:mussels], [:ribeye]]))
  expect jobs[..4] == [:burger, :chicken, :mussels, :ribeye]
}

test "an older table's dish holds nothing up before its time has come" {
  jobs = jobs_of(:ada, rush(alone(:ada), [[:mussels, :chicken], [:burger]]))
  expect jobs[..2] == [:chicken, :burger]
}

test "an older table's dish holds nothing up while it has no pan" {
  jobs = jobs_of(:ada, rush(alone(:ada), [[:ribeye], [:ribeye], [:burger], [:mussels]]))
  expect jobs[..3] == [:ribeye, :ribeye, :mussels]
}

test "an older table's dish holds nothing up while it has no cook" {
  dealt = with_jobs(rush(Setup.new(), [[:calamari], [:mussels], [:burger]]))
  expect dealt.worker(:cruz).task == :dish(DishId { ticket: 0, dish: 0 })
  expect dealt.worker(:ada).task == :dish(DishId { ticket: 2, dish: 0 })
}

test "a cook plates what's on a stove before starting a longer dish" {
  // The mussels finish cooking while Cruz is seeing to the first chicken.
  orders = [
    Order { at: 0, items: [:mussels] },
    Order { at: 14, items: [:chicken] },
    Order { at: 14, items: [:chicken] },
  ]

  jobs = jobs_of(:cruz, Service.new(alone(:cruz), orders))
  expect jobs == [:mussels, :chicken, :mussels, :chicken, :chicken, :chicken]
}

test "a cook who doesn't know a stove is used only when the one who does is busy" {
  var kitchen = Setup.new()
  kitchen.toggle(:ada, :pots)
  expect jobs_of(:ada, rush(kitchen, [[:mussels]])).is_empty()
  expect jobs_of(:ada, rush(kitchen, [[:ravioli], [:mussels]])).first() == :mussels
}

// Nights that are played by their keys.

test "a table's quick last dish doesn't lose its turn to later tables" {
  var player = Player.new(7)
  screen = player.press("\rs")
  expect summary_on(screen).starts_with("2.3 14 of 30 plates cold")
  expect waits_on(screen) == "13m 15m 17m 10m 29m 7m 22m 19m 26m"
  salmon = player.select("T7's salmon")
  expect salmon.contains("sat for 8m50:")
  expect salmon.contains("Put another cook on the pots, or start fewer orders at once.")
}

test "a lone cook with a limit of 10 doesn't keep the first table waiting all night" {
  var player = Player.new(7)
  screen = player.press("2ab3ad4ac5ac+++++\rs")
  expect summary_on(screen).contains(" 18 of 30 plates cold")
  expect waits_on(screen) == "23m 26m 28m 36m 44m 40m 48m 57m 66m"
  expect player.select("T1's ribeye").contains("sat for 10m10:")
}
