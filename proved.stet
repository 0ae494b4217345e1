// Laws about several calls. This file is only here for its proofs, and users can't import it.
import ./src/fragments { Fragment, Invalid }

// Decoding a packet gives back the fragment that was encoded.
pub fn survives_a_link(fragment: Fragment) -> Bool fails Invalid {
  claim succeeds and result

  packet = fragment.encode()
  Fragment.decode(packet) == fragment
}
