// Hands out a fixed number of slots, and keeps those that are taken in the order that they were
// taken. Any of them can be given back.

must not panic

import ./queues { Links, Ticket }
import ./slots { Slot, max_slots }

type Tickets = SpecMap<Slot, Ticket>

// The slots in `spare[count..]` are free.
pub type Lineup {
  links: List<Links>,
  spare: List<Slot>,
  pub readonly count: Size = 0,
  first: Slot? = none,
  last: Slot? = none,
  tickets: ProofOnly<Tickets> = proof_only(SpecMap()),
  next_ticket: ProofOnly<Ticket> = proof_only(Ticket { number: 0 }),
}
  claim @count <= @spare.size <= max_slots and @links.size == @spare.size
  claim are_free(@spare, @count, @tickets)
  claim are_linked(@links, @first, @last, @tickets, @next_ticket.number)

pub spec fn Lineup.size(self) -> Int { @spare.size }

// A slot that's taken has a turn, and one that was taken later has a higher one.
pub spec fn Lineup.turn(self, slot: Slot) -> Int? { @tickets.get(slot)?.number }

pub spec fn Lineup.next_turn(self) -> Int { @next_ticket.number }

pub fn Lineup.new(size: u32) -> Lineup {
  proved require size <= max_slots
  claim result.size() == size and result.count == 0
  claim every slot: Slot { result.turn(slot) is none }

  Lineup { links: List.filled(size, Links {}), spare: List.filled_by(size, i => Slot(u32(i))) }
}

// Returns the slot that has been taken for longest.
pub fn Lineup.earliest(self) -> Slot? {
  claim if result is some(first) { @turn(first) is not none }
  claim every slot: Slot {
    if @turn(slot) is some(turn) {
      result is some(first) and @turn(first) is some(least) and (slot == first or least < turn)
    }
  }

  @first
}

pub fn Lineup.join(edit self) -> Slot {
  proved require @count < @size()
  claim @size() == (old self).size() and @count == old @count + 1
  claim u32(result) < @size() and (old self).turn(result) is none
  claim @next_turn() == (old self).next_turn() + 1
  claim every slot: Slot {
    @turn(slot) == if slot == result { some((old self).next_turn()) } else { (old self).turn(slot) }
  }

  slot = @spare[@count]
  @count += 1
  @links[u32(slot)] = Links { previous: @last }
  if @last is some(last) { @links[u32(last)].next = slot } else { @first = slot }
  @last = slot
  @tickets = proof_only(@tickets.with_entry(slot, @next_ticket))
  @next_ticket = proof_only(Ticket { number: @next_ticket.number + 1 })
  slot
}

pub fn Lineup.leave(edit self, slot: Slot) {
  proved require @turn(slot) is not none and @count > 0
  claim @size() == (old self).size() and @count == old @count - 1
  claim @next_turn() == (old self).next_turn()
  claim every other: Slot {
    @turn(other) == if other == slot { none } else { (old self).turn(other) }
  }

  Links { previous, next } = @links[u32(slot)]
  if previous is some(other) { @links[u32(other)].next = next } else { @first = next }
  if next is some(other) { @links[u32(other)].previous = previous } else { @last = previous }
  @count -= 1
  @spare[@count] = slot
  @tickets = proof_only(@tickets.without(slot))
}

spec fn are_free(spare: [Slot], count: Int, tickets: Tickets) -> Bool {
  opaque
  0 <= count and every j in count..spare.size {
    u32(spare[j]) < spare.size
      and not tickets.has(spare[j])
      and every i in count..j { spare[i] != spare[j] }
  }
}

spec fn number(tickets: Tickets, slot: Slot) -> Int { tickets.get(slot)?.number else 0 }

// The links join the slots in the order of their tickets, and leave none out.
spec fn are_linked(
  links: [Links],
  first: Slot?,
  last: Slot?,
  tickets: Tickets,
  issued: Int,
) -> Bool {
  opaque
  (if first is some(slot) { tickets.has(slot) })
    and (if last is some(slot) { tickets.has(slot) })
    and (every slot: Slot {
      if tickets.has(slot) {
        links.get(u32(slot)) is some(own)
          and first is some(front)
          and last is some(back)
          and number(tickets, front) <= number(tickets, slot) <= number(tickets, back) < issued
          and if own.next is some(next) {
            tickets.has(next)
              and number(tickets, slot) < number(tickets, next)
              and links.get(u32(next))?.previous == slot
          } else {
            slot == back
          }
          and if own.previous is some(previous) {
            tickets.has(previous)
              and number(tickets, previous) < number(tickets, slot)
              and links.get(u32(previous))?.next == slot
          } else {
            slot == front
          }
      }
    })
    and every slot: Slot {
      every later: Slot {
        if tickets.has(slot)
            and tickets.has(later)
            and slot != later
            and number(tickets, slot) <= number(tickets, later) {
          links.get(u32(slot)) is some(own)
            and own.next is some(next)
            and number(tickets, next) <= number(tickets, later)
        }
      }
    }
}
