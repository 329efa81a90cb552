import ./kitchens { rush, scrambled, with_habits }
import ./setup { Setup }
import ./dish

fn said(tables: [List<dish.Item>]) -> List<Text> {
  var dinner = rush(Setup.new(), tables)
  dinner.run_to_close()
  remarks(dinner).map(remark => remark.text)
}

test "a quiet night has only the order and the verdict" {
  expect said([[:mussels, :ribeye]]) == ["Order in: T1, 2 guests", "T1 served, all hot ★★★★★"]
}

test "on a rough night, the chef holds dishes back and cooks boil over" {
  lines = said(List.filled(6, [:risotto, :ribeye, :mussels]))
  expect lines.has("Chef: Hold T2's mussels!") and lines.has("Bo: I'm roasting! Walk-in!")
  expect lines.has("Ada: Out of my way! Walk-in!")
}

test "the chef doesn't hold a dish that's due to begin" {
  var dinner = rush(Setup.new(), [[:ribeye, :calamari, :mussels], [:burger, :ravioli, :risotto]])
  for _ in 0..52 { dinner.tick() }
  expect dinner.rail.tickets[0].dishes[2].start == 52
  dinner.tick()
  expect not remarks(dinner)
    .has(Remark { at: 52, text: "Chef: Hold T1's mussels!", tone: :warning })
}

test "what's been said never changes, and the chef holds only a dish that can wait" {
  set_time_limit(120s)
  seed = each(0..20)
  kitchen = if each(false, true) { with_habits(scrambled(seed), seed) } else { scrambled(seed) }
  var dinner = Service.new(kitchen, night.Night { seed: u64(seed) }.orders())
  var earlier = remarks(dinner)
  while not dinner.is_over() {
    dinner.tick()
    later = remarks(dinner)
    expect later.filter(remark => remark.at < dinner.now) == earlier

    var holds = List<Text>()
    for number, order in dinner.rail.tickets {
      for food in order.dishes.filter(food => food.start > dinner.now) {
        holds.push("Chef: Hold T{number + 1}'s {food.item.name}!")
      }
    }

    for remark in later[earlier.size..] {
      if remark.text.starts_with("Chef:") { expect holds.has(remark.text) }
    }

    earlier = later
  }
}
