// A proof about one step's folder across all of the desks. The program doesn't run this.
//
// Each method is something that a desk does to its Slot or its Folder, by the real code. They may
// be called in any order, and any handover or acknowledgment that was ever sent may arrive at any
// time, or never. A crash keeps the slots, so it needs no method.
import ./diagram { Step, StepId }
import ./folder { Folder, Notice }
import ./revision { Revision }
import ./slot { Handover, Slot }

data Receipt { from: StepId, revision: Int }

pub type Custody {
  slots: Map<Text, Slot>,
  handovers: List<Handover> = [],  // All that were ever sent.
  arrivals: List<Int> = [],        // The moves that were ever acknowledged.
  receipts: List<Receipt> = [],    // The notices that were ever acknowledged.
  firings: List<Int> = [],         // The revisions that the step fired for, at any desk.

  // The truth, which no desk sees: the folder after `move` moves is at `keeper`, or on its way
  // there from `sender`.
  latest: Folder = Folder.new(),
  move: Int = 0,
  keeper: Text,
  sender: Text? = none,
}
  // Only one desk holds the folder, and no desk ever holds an old copy.
  claim every desk, slot in @slots {
    if slot.held() is some(folder) {
      desk == @keeper and @sender is none and identical(folder, @latest)
    }
  }

  // It keeps every input that was acknowledged, or a later notice from the same branch.
  claim every receipt in @receipts { @latest.has_input(receipt.from, receipt.revision) }

  // The step never fires twice for a revision, or for an older one.
  claim every i in 1..@firings.size { @firings[i - 1] < @firings[i] }

  // The folder is never lost: it's held, or its sender still has it and its keeper will take it.
  claim if @sender is some(desk) {
    @slots.get(desk)?.outgoing is some(handover)
      and handover.move == @move
      and handover.to == @keeper
      and identical(handover.folder, @latest)
      and (@slots.get(@keeper)?.last_move else 0) < @move
  } else {
    @slots.get(@keeper) is some(slot) and slot.held() is not none and slot.last_move == @move
  }

  // The rest say why those keep holding.
  claim @move >= 0 and every _, slot in @slots { slot.last_move <= @move }
  claim every revision in @firings { revision <= @latest.fired_for() }
  claim every move in @arrivals { move < @move or (move == @move and @sender is none) }
  claim every handover in @handovers {
    if handover.move == @move and @sender is not none {
      handover.to == @keeper and identical(handover.folder, @latest)
    } else {
      @slots.get(handover.to) is some(slot) and handover.move <= slot.last_move
    }
  }

pub fn Custody.new(desk: Str) -> Custody {
  var slots = Map<Text, Slot>()
  slots[desk] = Slot.first()
  Custody { slots, keeper: desk }
}

pub fn Custody.receive_notice(edit self, desk: Text, from: StepId, notice: Notice) {
  edit slot = @slots.get(desk) else return
  edit folder = slot.held() else return
  _ = folder.file(from, notice)
  @latest = folder
  @receipts.push(Receipt { from, revision: notice.revision })
}

pub fn Custody.fire(edit self, desk: Text, step: Step, revision: Revision) {
  edit slot = @slots.get(desk) else return
  edit folder = slot.held() else return
  notice = folder.fire(step, revision) else return
  @latest = folder
  @firings.push(notice.revision)
}

pub fn Custody.receive_notice_ack(edit self, desk: Text, by: StepId, revision: Int) {
  edit slot = @slots.get(desk) else return
  edit folder = slot.held() else return
  _ = folder.acknowledge(by, revision)
  @latest = folder
}

pub fn Custody.hand_over(edit self, desk: Text, to: Text) {
  edit slot = @slots.get(desk) else return
  if slot.held() is none or to == desk { return }
  slot.hand_over(to)
  if slot.outgoing is some(handover) { @handovers.push(handover) }
  @move += 1
  @keeper = to
  @sender = desk
}

pub fn Custody.receive_handover(edit self, which: Int) {
  handover = @handovers.get(which) else return
  if @slots.get_or_insert(handover.to, Slot.empty()).accept(handover) { @sender = none }
  @arrivals.push(handover.move)
}

pub fn Custody.receive_handover_ack(edit self, desk: Text, which: Int) {
  move = @arrivals.get(which) else return
  edit slot = @slots.get(desk) else return
  _ = slot.acknowledge(move)
}
