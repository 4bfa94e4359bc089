// The terms that the claims about a desk use. They're written from the rules, apart from the code.
import ./diagram { StepId }
import ./event { Entry }
import ./folder { Folder }
import ./message { Message }
import ./slot { Slot }

pub type Slots = Map<StepId, Slot>

pub spec fn slot_of(slots: Slots, step: StepId) -> Slot { slots.get(step) else Slot.empty() }

pub spec fn is_quiet_since(before: [Entry], after: [Entry]) -> Bool {
  before.is_prefix_of(after)
    and every i in before.size..after.size { after[i].event is not :fired(_) }
}

// All that a message may do to a step's slot.
pub spec fn is_received(before: Slot, after: Slot, step: StepId, message: Message) -> Bool {
  match message {
    // A notice goes in the folder, unless that has one as recent from the same branch.
    :notice(link, notice) if link.to == step and before.held() is some(folder) => is_still_held(
      before, after,
    )
      and after.held() is some(now)
      and now.issued == folder.issued
      and every from: StepId {
        is_new = from == link.from and not folder.has_input(from, notice.revision)
        if is_new {
          now.inputs.get(from) == notice
        } else {
          now.inputs.get(from) == folder.inputs.get(from)
        }
      }
    :ack(:notice(link, _)) if link.from == step and before.held() is some(folder) => is_still_held(
      before, after,
    )
      and after.held() is some(now)
      and now.issued == folder.issued
      and identical(now.inputs, folder.inputs)

    // A handover is taken only if it's later than any move that the desk has had a part in.
    :handover(id, handover, _) if id == step and handover.move > before.last_move => after.held()
        is some(now)
      and identical(now, handover.folder)
      and after.last_move == handover.move
      and after.outgoing is none

    // A desk keeps a folder that it has sent until that very move is acknowledged.
    :ack(:handover(id, move)) if id == step and before.outgoing?.move == move => identical(
      after.held(),
      before.held(),
    )
      and after.last_move == before.last_move
      and after.outgoing is none
    else => identical(after, before)
  }
}

pub spec fn is_still_held(before: Slot, after: Slot) -> Bool {
  after.held() is not none
    and after.last_move == before.last_move
    and identical(after.outgoing, before.outgoing)
}
