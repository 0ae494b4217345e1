// Hands out a fixed number of places, and keeps those that are taken in the order that they were
// taken. Any of them can be given back.

must not panic

import ./pool { BlockId, max_blocks }
import ./queues { Links, Ticket }

// Places are numbered as blocks are, so that a Directory can find them.
pub type Place = BlockId

type Tickets = SpecMap<Place, Ticket>

// The places in `spare[count..]` are free.
pub type Lineup {
  links: List<Links>,
  spare: List<Place>,
  pub readonly count: Size = 0,
  first: Place? = none,
  last: Place? = none,
  tickets: ProofOnly<Tickets> = proof_only(SpecMap()),
  next_ticket: ProofOnly<Ticket> = proof_only(Ticket { number: 0 }),
}
  claim @count <= @spare.size <= max_blocks and @links.size == @spare.size
  claim are_free(@spare, @count, @tickets)
  claim are_linked(@links, @first, @last, @tickets, @next_ticket.number)

pub spec fn Lineup.size(self) -> Int { @spare.size }

// A place that's taken has a turn, and one that was taken later has a higher one.
pub spec fn Lineup.turn(self, place: Place) -> Int? { @tickets.get(place)?.number }

pub spec fn Lineup.next_turn(self) -> Int { @next_ticket.number }

pub fn Lineup.new(size: u32) -> Lineup {
  proved require size <= max_blocks
  claim result.size() == size and result.count == 0
  claim every place: Place { result.turn(place) is none }

  Lineup { links: List.filled(size, Links {}), spare: List.filled_by(size, i => BlockId(u32(i))) }
}

// Returns the place that has been taken for longest.
pub fn Lineup.earliest(self) -> Place? {
  claim if result is some(first) { @turn(first) is not none }
  claim every place: Place {
    if @turn(place) is some(turn) {
      result is some(first) and @turn(first) is some(least) and (place == first or least < turn)
    }
  }

  @first
}

pub fn Lineup.join(edit self) -> Place {
  proved require @count < @size()
  claim @size() == (old self).size() and @count == old @count + 1
  claim u32(result) < @size() and (old self).turn(result) is none
  claim @next_turn() == (old self).next_turn() + 1
  claim every place: Place {
    @turn(place)
      == if place == result { some((old self).next_turn()) } else { (old self).turn(place) }
  }

  place = @spare[@count]
  @count += 1
  @links[u32(place)] = Links { previous: @last }
  if @last is some(last) { @links[u32(last)].next = place } else { @first = place }
  @last = place
  @tickets = proof_only(@tickets.with_entry(place, @next_ticket))
  @next_ticket = proof_only(Ticket { number: @next_ticket.number + 1 })
  place
}

pub fn Lineup.leave(edit self, place: Place) {
  proved require @turn(place) is not none and @count > 0
  claim @size() == (old self).size() and @count == old @count - 1
  claim @next_turn() == (old self).next_turn()
  claim every other: Place {
    @turn(other) == if other == place { none } else { (old self).turn(other) }
  }

  Links { previous, next } = @links[u32(place)]
  if previous is some(other) { @links[u32(other)].next = next } else { @first = next }
  if next is some(other) { @links[u32(other)].previous = previous } else { @last = previous }
  @count -= 1
  @spare[@count] = place
  @tickets = proof_only(@tickets.without(place))
}

spec fn are_free(spare: [Place], count: Int, tickets: Tickets) -> Bool {
  opaque
  0 <= count and every j in count..spare.size {
    u32(spare[j]) < spare.size
      and not tickets.has(spare[j])
      and every i in count..j { spare[i] != spare[j] }
  }
}

spec fn number(tickets: Tickets, place: Place) -> Int { tickets.get(place)?.number else 0 }

// The links join the places in the order of their tickets, and leave none out.
spec fn are_linked(
  links: [Links],
  first: Place?,
  last: Place?,
  tickets: Tickets,
  issued: Int,
) -> Bool {
  opaque
  (if first is some(place) { tickets.has(place) })
    and (if last is some(place) { tickets.has(place) })
    and (every place: Place {
      if tickets.has(place) {
        links.get(u32(place)) is some(own)
          and first is some(front)
          and last is some(back)
          and number(tickets, front) <= number(tickets, place) <= number(tickets, back) < issued
          and if own.next is some(next) {
            tickets.has(next)
              and number(tickets, place) < number(tickets, next)
              and links.get(u32(next))?.previous == place
          } else {
            place == back
          }
          and if own.previous is some(previous) {
            tickets.has(previous)
              and number(tickets, previous) < number(tickets, place)
              and links.get(u32(previous))?.next == place
          } else {
            place == front
          }
      }
    })
    and every place: Place {
      every later: Place {
        if tickets.has(place)
            and tickets.has(later)
            and place != later
            and number(tickets, place) <= number(tickets, later) {
          links.get(u32(place)) is some(own)
            and own.next is some(next)
            and number(tickets, next) <= number(tickets, later)
        }
      }
    }
}
