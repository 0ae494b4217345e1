// Laws about several calls, or about calls with a callback that does nothing. This file is only
// here for its proofs, and users can't import it. As in reassembly.stet, "Rule:" names the rule of
// README.md that a law is for.
import ./reassembly { DatagramId, Outcome, Reassembler, Received, State }
import ./src/fragments { Fragment, Invalid, Mtu }

// Decoding a packet gives back the fragment that was encoded.
//
// Rule: Splitting
pub fn survives_a_link(fragment: Fragment) -> Bool fails Invalid {
  claim succeeds and result

  packet = fragment.encode()
  Fragment.decode(packet) == fragment
}

// A packet that has lost any of its tail never passes for a shorter one.
//
// Rule: Splitting
pub fn refuses_a_cut_packet(fragment: Fragment, kept: Size) -> Bool {
  require kept < fragment.packet_size()
  claim result

  packet = fragment.encode()
  _ = Fragment.decode(packet[..kept]) catch invalid { return invalid is :truncated }
  false
}

// Each piece fits the link, and says truly where in which datagram its bytes belong. Only the piece
// that ends a last fragment is marked as last.
//
// Rule: Splitting
pub fn pieces_are_sound(fragment: Fragment, mtu: Mtu) -> Bool {
  claim result

  var pieces = fragment.split(mtu)
  loop {
    invariant if pieces.rest is some(rest) { is_tail(rest, fragment) }

    piece = pieces.next() else return true
    start = piece.offset - fragment.offset
    is_sound = piece.encode().size <= mtu
      and piece.id == fragment.id
      and fragment.payload.slice(start, start + piece.payload.size) == piece.payload
      and piece.is_last == (fragment.is_last and piece.end() == fragment.end())

    if not is_sound { return false }
  }
}

// The pieces' payloads, end to end, are the fragment's.
//
// Rule: Splitting
pub fn rejoined(fragment: Fragment, mtu: Mtu) -> List<u8> {
  claim result == fragment.payload
  claim terminates

  var pieces = fragment.split(mtu), joined = List<u8>()
  loop {
    // Each byte is either joined already or still to come.
    invariant joined + (pieces.rest?.payload else []) == fragment.payload
    decreases if pieces.rest is some(rest) { rest.payload.size + 1 } else { 0 }

    piece = pieces.next() else return joined
    joined.extend(piece.payload)
  }
}

// A split never loses the mark of a datagram's end, even from a fragment with no bytes.
//
// Rule: Splitting
pub fn marks_an_end(fragment: Fragment, mtu: Mtu) -> Bool {
  claim result == fragment.is_last

  var pieces = fragment.split(mtu)
  loop {
    invariant (pieces.rest?.is_last else false) == fragment.is_last

    piece = pieces.next() else return false
    if piece.is_last { return true }
  }
}

// A piece is only followed by another if it fills the link and bytes remain. So no split has fewer.
//
// Rule: Splitting
pub fn pieces_are_fewest(fragment: Fragment, mtu: Mtu) -> Bool {
  claim result

  var pieces = fragment.split(mtu)
  loop {
    piece = pieces.next() else return true
    rest = pieces.rest else return pieces.next() is none
    if piece.packet_size() != mtu or rest.payload.is_empty() { return false }
  }
}

spec fn is_tail(tail: Fragment, whole: Fragment) -> Bool {
  tail.id == whole.id
    and tail.is_last == whole.is_last
    and whole.offset <= tail.offset <= whole.offset + whole.payload.size
    and tail.payload == whole.payload[tail.offset - whole.offset..]
}

// No packet can crash or hang a receiver, whatever it has had before. These use a callback that
// does nothing, since a caller's own is free to panic or allocate. The only recursion frees a tree
// of pages, and src/pages.stet proves that it's at most six calls deep.
//
// Rule: No crash
pub fn takes_any_packet(edit receiver: Reassembler, packet: [u8]) -> Outcome fails Invalid {
  claim never panics except ["deep recursion"]
  claim terminates

  receiver.receive(Fragment.decode(packet), _ => {})
}

// Rule: No crash
pub fn takes_any_fragment(edit receiver: Reassembler, fragment: Fragment) -> Outcome {
  claim never panics except ["deep recursion"]
  claim terminates

  receiver.receive(fragment, _ => {})
}

// Receiving uses the heap only for a datagram that it delivers.
//
// Rule: No heap
pub fn takes_in_without_the_heap(edit state: State, fragment: Fragment) {
  proved require state.is_ready()
  claim never allocates

  _ = state.take_in(fragment, _ => {})
}

// Rule: No crash
// Rule: No heap
pub fn sweeps_safely(edit receiver: Reassembler) {
  claim never panics except ["deep recursion"]
  claim terminates
  claim never allocates

  receiver.sweep(_ => {})
}

// If the fragments with one id are all true parts of a datagram, nothing else is ever delivered
// under that id, and it's never discarded for a disagreement. They may be split, shuffled or
// repeated in any way, among any other traffic and any sweeps.
//
// Rule: Delivery
pub fn only_the_original(
  edit receiver: Reassembler,
  id: DatagramId,
  original: [u8],
  traffic: [Fragment?],
) -> Bool {
  spec is_honest = (old receiver).status(id) is :unknown and every event in traffic {
    if event is some(fragment) and fragment.id == id { is_part_of(fragment, original) }
  }

  claim if is_honest { result and receiver.status(id) is not :discarded }

  for event in traffic {
    invariant if is_honest {
      receiver.status(id) is not :discarded
        and agrees_with(receiver.status(id).received(), original)
    }

    fragment = event else {
      receiver.sweep(_ => {})
      continue
    }

    outcome = receiver.receive(fragment, _ => {})
    if fragment.id == id and outcome is :delivered(datagram) and datagram != original {
      return false
    }
  }

  true
}

// Once a fragment is held, another that has a different byte at any of its offsets discards the
// datagram, and so no third can finish it.
//
// Rule: Disagreement
pub fn disagreement_discards(
  edit receiver: Reassembler,
  first: Fragment,
  second: Fragment,
  third: Fragment,
) -> Bool {
  claim if first.id == second.id == third.id and any i in 0..first.payload.size {
    second.payload.get(first.offset + i - second.offset) is some(byte) and byte != first.payload[i]
  } {
    result
  }

  if receiver.receive(first, _ => {}) is not :incomplete { return true }
  receiver.receive(second, _ => {}) is :discarded and receiver.receive(third, _ => {}) is :discarded
}

// A receiver that remembers even one id doesn't deliver a datagram again for its next fragment,
// whatever that says.
//
// Rule: Remembering
pub fn delivers_once(edit receiver: Reassembler, first: Fragment, second: Fragment) -> Bool {
  claim if (old receiver).id_limit() > 0 and first.id == second.id { result }

  if receiver.receive(first, _ => {}) is not :delivered(_) { return true }
  receiver.receive(second, _ => {}) is :duplicate
}

// No flood from other senders can take a pinned datagram whose sender is within its share.
//
// Rule: Pinned datagrams
pub fn pin_outlasts_a_flood(edit receiver: Reassembler, id: DatagramId, flood: [Fragment]) -> Bool {
  spec was = old receiver
  spec is_fair = not was.is_over_share(id.sender)
    and every fragment in flood { fragment.id.sender != id.sender }

  claim if result and is_fair { identical(receiver.status(id), was.status(id)) }

  if not receiver.pin(id) { return false }
  for fragment in flood {
    invariant if is_fair {
      receiver.pinned() == id
        and identical(receiver.status(id), was.status(id))
        and not receiver.is_over_share(id.sender)
    }

    _ = receiver.receive(fragment, _ => {})
  }

  true
}

// No number is blocked for good. Two sweeps empty the pool, and a third forgets what they timed
// out.
//
// Rule: Forgetting
pub fn is_delivered_after_three_sweeps(edit receiver: Reassembler, whole: Fragment) -> Bool {
  claim if whole.offset == 0 and whole.is_last { result }

  receiver.sweep(_ => {})
  receiver.sweep(_ => {})
  receiver.sweep(_ => {})
  receiver.receive(whole, _ => {}) is :delivered(_)
}

// Two sweeps give the whole pool back, whatever was in it.
//
// Rule: The pool
pub fn used_after_two_sweeps(edit receiver: Reassembler) -> Size {
  claim result == 0

  receiver.sweep(_ => {})
  receiver.sweep(_ => {})
  receiver.used()
}

spec fn is_part_of(fragment: Fragment, datagram: [u8]) -> Bool {
  end = fragment.offset + fragment.payload.size
  end <= datagram.size
    and fragment.payload == datagram[fragment.offset..end]
    and (end == datagram.size or not fragment.is_last)
}

spec fn agrees_with(received: Received, datagram: [u8]) -> Bool {
  received.reach <= datagram.size
    and (received.reach == datagram.size or not received.has_end)
    and every offset: Int {
      if received.bytes.has(offset) { received.bytes.get(offset) == datagram.get(offset) }
    }
}
