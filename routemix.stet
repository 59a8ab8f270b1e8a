// Rebuilds the path that packets take through a long relay network, from one tiny field in each.
//
// Each Relay overwrites the field with a piece of its identity, XORs a piece in, or leaves it
// alone, as a shared hash of the packet's number decides. A Collector replays those decisions, and
// peels the mixtures apart over many packets.

pub module

// No packet from the radio, and no call, can stop a relay or a collector.
//
// A caller that says this too can't use our claims to show that a guard never fails, though our own
// proof can. So `stet check -v` has to prove each guard, from types and `require` lines. Where only
// a claim rules a case out, the code tests for it and says why, and its claims show that nothing is
// skipped.
must not panic

import ./collector
import ./known_routes
import ./relay
import ./route
import ./scheme

pub type Bits = scheme.Bits
pub type Scheme = scheme.Scheme
pub type Packet = relay.Packet
pub type Relay = relay.Relay
pub type RelayError = relay.RelayError
pub type Route = route.Route
pub type Status = route.Status
pub type Collector = collector.Collector
pub type Outcome = collector.Outcome
pub type Change = collector.Change
pub type Evidence = collector.Evidence
pub type Mismatch = collector.Mismatch
pub type ImpossiblePacket = collector.ImpossiblePacket
pub type Room = known_routes.Room
pub type Label = known_routes.Label
pub type KnownRoute = known_routes.KnownRoute
pub type KnownRouteError = known_routes.KnownRouteError
pub type SavedRoutes = known_routes.SavedRoutes
pub type RestoreError = known_routes.RestoreError
