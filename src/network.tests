import random
import ./event { Entry }
import ./folder { Folder, Notice }
import ./message { Bulletin, Link }
import ./random_cases { random_fault, random_node }
import ./samples { export_diagram, shipment }
import ./slot { Handover, Move }

// A message of this kind, which its number tells apart from the others.
fn numbered(kind: Kind, number: Int, first: Bulletin) -> Message {
  match kind {
    :notice => :notice(Link { from: 0, to: 1 }, Notice { revision: number, outcome: :finished })
    :bulletin => :bulletin(Frozen.of(Bulletin { ..first, number }))
    :handover => {
      handover = Handover { move: Move { number, to: "d0" }, folder: Folder.new() }
      :handover(0, handover, Frozen.of(first))
    }
    :ack => :ack(:bulletin(number), Map())
    :message => panic("that's only for faults")
  }
}

// Uses up the earliest fault that matches, and returns how long the message takes if it isn't lost.
fn travel_time(edit faults: List<Fault>, kind: Kind, envelope: Envelope) -> Int? {
  for edit fault in faults {
    if fault.count == 0 or (fault.kind != :message and fault.kind != kind) { continue }
    if (fault.from else envelope.from) != envelope.from { continue }
    if (fault.to else envelope.to) != envelope.to { continue }

    fault.count -= 1
    return if fault.harm is :delay(ticks) { 1 + ticks } else { none }
  }

  1
}

test "the network agrees with a plain list of arrivals" {
  var rng = random.new(each(0..200)), network = Network.new()
  var faults = List<Fault>(), arrivals = List<(Int, Int, Envelope)>()  // With when each was sent.
  first = Bulletin.first(export_diagram(), shipment("general"))
  for now in 0..80 {
    var out = Output { now }, expected = List<Entry>()

    // Those that are on time come first, and each group is in the order that it was sent in.
    on_time = arrivals.filter(((at, sent, _)) => at == now and sent == now - 1).map(each => each.2)
    late = arrivals.filter(((at, sent, _)) => at == now and sent < now - 1).map(each => each.2)
    expect network.deliver(edit out) == on_time + late
    for envelope in late {
      expected.push(Entry { at: now, node: envelope.to, event: :arrived_late(envelope) })
    }

    if rng.chance(0.3) {
      fault = random_fault(if rng.chance(0.3) { :lose } else { :delay(1 + rng.below(5)) }, edit rng)
      network.add_fault(fault)
      faults.push(fault)
    }

    for count in 0..rng.below(8) {
      kind = [Kind.notice, :bulletin, :handover, :ack][rng.below(4)]
      envelope = Envelope {
        from: random_node(edit rng),
        to: random_node(edit rng),
        message: numbered(kind, now * 8 + count, first),
      }

      out.sent.push(envelope)
      ticks = travel_time(edit faults, kind, envelope) else {
        expected.push(Entry { at: now, node: envelope.from, event: :lost(envelope) })
        continue
      }

      arrivals.push((now + ticks, now, envelope))
      if ticks > 1 {
        expected.push(Entry {
          at: now,
          node: envelope.from,
          event: :delayed(envelope, now + ticks),
        })
      }
    }

    network.carry(edit out)
    expect out.entries == expected and out.sent.is_empty()
  }
}
