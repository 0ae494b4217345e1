// Splits large datagrams for narrow links, and rebuilds them from shuffled fragments inside one
// fixed memory pool.

pub module

import ./src/fragments

pub const header_size = fragments.header_size
pub const max_datagram_size = fragments.max_datagram_size

pub type DatagramId = fragments.DatagramId
pub type Fragment = fragments.Fragment
pub type Invalid = fragments.Invalid
pub type Mtu = fragments.Mtu
pub type Offset = fragments.Offset
pub type Pieces = fragments.Pieces
