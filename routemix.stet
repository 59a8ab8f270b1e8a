// Rebuilds the path that packets take through a long relay network, from one tiny field in each.
//
// Each Relay overwrites the field with a piece of its identity, XORs a piece in, or leaves it
// alone, as a shared hash of the packet's number decides.

pub module

import ./relay
import ./route
import ./scheme

pub type Bits = scheme.Bits
pub type Scheme = scheme.Scheme
pub type Packet = relay.Packet
pub type Relay = relay.Relay
pub type RelayError = relay.RelayError
pub type Route = route.Route
