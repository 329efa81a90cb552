// What's been said and done so far tonight, worked out from the service's records.
import ./night { ticks_per_minute }
import ./review
import ./service { Service }

pub type Tone = routine | good | warning | bad | cold

pub data Remark { at: Int, text: Text, tone: Tone }

// The oldest comes first.
pub fn remarks(dinner: Service) -> List<Remark> {
  breaks = dinner.breaks.map(taken => Remark {
    at: taken.at,
    text: "{taken.cook.title}: Taking five.",
    tone: :routine,
  })

  var found = breaks + dinner.trips.map(trip => Remark {
    at: trip.at,
    text: match trip.grievance {
      :heat => "{trip.cook.title}: I'm roasting! Walk-in!"
      :collisions => "{trip.cook.title}: Out of my way! Walk-in!"
      :crowding => "{trip.cook.title}: Give me room! Walk-in!"
    },
    tone: :bad,
  })

  for number, order in dinner.rail.tickets {
    found.push(Remark {
      at: order.ordered_at,
      text: "Order in: T{number + 1}, {order.dishes.size} guests",
      tone: :routine,
    })

    found.append(chef_calls(dinner, number))
    if order.status is :served(at) and review.visit(dinner, number) is some(visit) {
      cold = visit.cold_plates.size
      (verdict, tone) = if cold == 0 {
        (Text("all hot"), Tone.good)
      } else {
        ("{cold} cold", Tone.cold)
      }

      found.push(Remark {
        at,
        text: "T{number + 1} served, {verdict} {"★".repeat(visit.stars())}",
        tone,
      })
    }
  }

  found.sorted_by(remark => remark.at)
}

// The chef revises after every slip, but only speaks up for each two minutes that a table loses.
fn chef_calls(dinner: Service, number: Size) -> List<Remark> {
  order = dinner.rail.tickets[number]
  slips = dinner.slips.filter(slip => slip.id.ticket == number)
  var calls = List<Remark>()
  for index, slip in slips {
    if (index + 1) % (2 * ticks_per_minute) != 0 { continue }

    // Go by the plan as it was then. Each later slip has put it back by a tick.
    due = order.due - (slips.size - 1 - index)
    held = order.dishes.first_where(food => food.start > slip.at and due - food.total() > slip.at)
    if held is some(food) {
      calls.push(Remark {
        at: slip.at,
        text: "Chef: Hold T{number + 1}'s {food.item.name}!",
        tone: :warning,
      })
    }
  }

  calls
}
