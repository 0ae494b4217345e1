test "slots are found until they're removed, even when their hashes collide" (toggles: List<u8>) {
  var directory = Directory.new(8, [0; 16]), is_added = [false; 8]
  hashes = [Hash(0), Hash(0xffff_ffff)]
  for toggle in toggles {
    number = u32(toggle % 8)
    hash = hashes[number % 2]
    if is_added[number] {
      directory.remove(hash, Slot(number))
    } else {
      directory.add(hash, Slot(number))
    }

    is_added[number] = not is_added[number]
    for wanted in 0..8 {
      found = directory.find(hashes[wanted % 2], slot => u32(slot) == wanted)
      expect (found is not none) == is_added[wanted]
    }
  }
}

test "the hash depends on the secret" {
  (one, other) = (Directory.new(8, [0; 16]), Directory.new(8, [1; 16]))
  expect hash_sender(one.secret, 1) != hash_sender(other.secret, 1)
}
