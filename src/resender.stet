// Repeats each message until its sender no longer owes it.
import ./event { Output }
import ./message { Envelope, Subject }

// This is longer than a round trip, so nothing is repeated on a healthy network.
pub const resend_ticks = 4

pub type Resender { first_sent: Map<(Text, Subject), Int> = Map() }

pub fn Resender.new() -> Resender { Resender {} }

// Takes all that a node owes in this tick, and sends what's new or is due again.
pub fn Resender.send(edit self, take owed: List<Envelope>, edit out: Output) {
  // It sends nothing else.
  claim out.extends(old out) and identical(out.entries, old out.entries)
  claim every sent in out.sent_since(old out) {
    any envelope in old owed {
      sent.from == envelope.from
        and sent.to == envelope.to
        and identical(sent.message, envelope.message)
    }
  }

  earlier = replace(edit @first_sent, Map())
  for envelope in take owed {
    key = (envelope.to, envelope.message.subject())
    first = earlier.get(key) else out.now
    @first_sent[key] = first
    if (out.now - first) % resend_ticks == 0 {
      out.sent.push(Envelope { ..envelope, is_repeat: first < out.now })
    }
  }
}

test "each message is repeated every four ticks, for as long as it's owed" {
  var resender = Resender.new(), sent = List<Text>()
  for now in 0..12 {
    var out = Output { now }, owed = List<Envelope>()
    for (to, number, first, last) in [("a", 1, 0, 7), ("b", 1, 1, 11), ("a", 2, 2, 2)] {
      envelope = Envelope { from: "desk", to, message: :ack(:bulletin(number), Map()) }
      if first <= now <= last { owed.push(envelope) }
    }

    resender.send(owed, edit out)
    for each in out.sent {
      sent.push("{each.to}@{now}{if each.is_repeat { " again" } else { "" }}")
    }
  }

  expect sent == ["a@0", "b@1", "a@2", "a@4 again", "b@5 again", "b@9 again"]
}
