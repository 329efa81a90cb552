// With these walks, the ribeye takes 60 ticks, the salmon 36 and the mussels 22.
fn started_ticket() -> Ticket {
  items: List<dish.Item> = [:salmon, :ribeye, :mussels]
  var ticket = Ticket.new(0, items.map(item => Dish { item, haul: 3, carry: 3 }))
  ticket.start()
  ticket.revise(100)
  ticket
}

fn starts(ticket: Ticket) -> List<Int> { ticket.dishes.map(each_dish => each_dish.start) }

test "the slowest dish starts at once, and the others are timed to finish with it" {
  ticket = started_ticket()
  expect ticket.due == 160 and starts(ticket) == [124, 100, 138]
}

test "the plan stays put while the slowest dish keeps up" {
  var ticket = started_ticket()
  ticket.advance(1, 101)
  ticket.revise(101)
  expect ticket.due == 160 and starts(ticket) == [124, 100, 138]
}

test "when the slowest dish slips, only the unstarted dishes are moved" {
  var ticket = started_ticket()
  for now in 101..=125 { ticket.advance(1, now) }
  ticket.advance(0, 125)
  ticket.revise(130)
  expect ticket.due == 165 and starts(ticket) == [124, 100, 143]
}

test "a quick dish that's left too long becomes the slowest" {
  var ticket = started_ticket()
  for now in 101..=130 { ticket.advance(1, now) }
  ticket.revise(130)
  expect ticket.slowest() == 0 and ticket.due == 166 and starts(ticket) == [130, 100, 144]
}

test "a table waits for its last dish, and is served once" {
  var ticket = started_ticket()
  for index in [2, 0, 1] {
    while ticket.dishes[index].stage() != :ready {
      ticket.serve_if_ready(150)
      expect ticket.is_open()
      ticket.advance(index, 150)
    }
  }

  ticket.serve_if_ready(160)
  ticket.serve_if_ready(170)
  expect ticket.status == :served(160) and ticket.plates.map(plate => plate.dish) == [2, 0, 1]
}
