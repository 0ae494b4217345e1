const id = DatagramId { sender: 1, number: 1 }

fn middle(offset: Offset, payload: [u8]) -> Fragment {
  Fragment { id, offset, is_last: false, payload }
}

fn last(offset: Offset, payload: [u8]) -> Fragment {
  Fragment { ..middle(offset, payload), is_last: true }
}

// Returns the datagram's text, or else the name of the verdict that it ended on.
fn rebuilt(fragments: [Fragment]) -> Text {
  var pool = Pool.new(16)
  var assembly = Assembly.new(edit pool, proof_only(id))
  for fragment in fragments {
    verdict = assembly.admit(edit pool, fragment)
    if verdict is :complete { return assembly.finish(pool, fragment).utf8_lossy() }
    if verdict is not (:advanced | :stalled) { return verdict.name }
    assembly.store(edit pool, fragment)
  }

  "incomplete"
}

test "the fragment that completes a datagram can be any of them" {
  expect rebuilt([middle(0, "ab"), middle(2, "cd"), last(4, "e")]) == "abcde"
  expect rebuilt([middle(0, "ab"), last(4, "e"), middle(2, "cd")]) == "abcde"
  expect rebuilt([last(4, "e"), middle(2, "cd"), middle(0, "ab")]) == "abcde"
}

test "repeats don't make up for a missing byte, or for a missing end" {
  expect rebuilt([middle(0, "ab"), middle(0, "ab"), last(3, "d")]) == "incomplete"
  expect rebuilt([middle(0, "ab"), middle(2, "cd"), middle(0, "abcd")]) == "incomplete"
}

test "a fragment may span several holes, if it agrees with each run between them" {
  spanned = [middle(1, "b"), middle(3, "d"), last(5, "f")].list()
  expect rebuilt(spanned + [middle(0, "abcdef")]) == "abcdef"
  wrong = each("aXcdef", "abcXef", "abcdeX")
  expect rebuilt(spanned + [middle(0, wrong)]) == "conflicting_bytes"
}

test "fragments that disagree about the end conflict, in either order" {
  other = each(last(1, "b"), last(1, "bcd"), middle(3, "d"), middle(4, ""))
  expect rebuilt([last(1, "bc"), other]) == "conflicting_lengths"
  expect rebuilt([other, last(1, "bc")]) == "conflicting_lengths"
}

test "an empty fragment fills no hole, but can mark the end" {
  expect rebuilt([middle(0, ""), last(1, "")]) == "incomplete"
  expect rebuilt([middle(0, "ab"), last(2, "")]) == "ab"
  expect rebuilt([last(2, ""), middle(0, "ab")]) == "ab"
  expect rebuilt([last(0, "")]) == ""
}
