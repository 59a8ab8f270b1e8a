// What the proofs about a whole run of packets and calls share.
//
// Each `watch_` function in this folder makes real calls on a collector, and its claims are proved
// for every run. They're only here for those proofs, and the package's users can't import them.

import ../collector { Collector, Outcome }
import ../known_routes { Label }
import ../relay { Packet }

// A watcher fails with this where it sees the collector break its rule, and claims never to. That
// tells it apart from a packet or a call that the collector refuses.
pub data BrokenRule {}

// What a caller can do to a collector.
pub type Call =
  | observe(Packet)
  | add_route(List<u64>)
  | forget_route(Label)
  | replace_identity(u64, u64)

// What came of a call. `altered` has the labels that a replacement returned.
internal type Reply = observed(Packet, Outcome) | altered(List<Label>) | done | refused

internal fn make_call(edit collector: Collector, call: Call) -> Reply {
  match call {
    :observe(packet) => :observed(packet, collector.observe(packet) catch _ { return :refused })
    :add_route(identities) => {
      _ = collector.add_route(identities) catch _ { return :refused }
      :done
    }
    :forget_route(label) => {
      collector.forget_route(label) catch _ { return :refused }
      :done
    }
    :replace_identity(failed, spare) => {
      :altered(collector.replace_identity(failed, spare) catch _ { return :refused })
    }
  }
}
