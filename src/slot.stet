// A desk's place for one step's folder, and the rules by which the folder moves between desks.
//
// A desk gives a folder up before it sends it, and can't take it back, so two desks never hold it
// at once. Moves are numbered, so a repeated or late handover can't bring back an old copy.
import ./diagram { Step }
import ./folder { Folder }

// One of a folder's moves, and the desk that it was to.
pub data Move { number: Int, to: Text }

// Move 0, by which a step's folder begins at the desk that the diagram gives it to.
pub fn Move.first(step: Step) -> Move { Move { number: 0, to: step.desk } }

pub data Handover { move: Move, folder: Folder }

pub type Slot {
  folder: Folder? = none,
  pub readonly outgoing: Handover? = none,  // This is kept until it's acknowledged.
  pub readonly last_move: Move? = none,     // The latest move that this desk had a part in.
}

// The slot of a desk that has never had the folder.
pub fn Slot.empty() -> Slot { Slot {} }

// The slot of the desk that the diagram gives the step to.
pub fn Slot.first(step: Step) -> Slot { Slot { folder: Folder.new(), last_move: Move.first(step) } }

// For claims: the slot of a desk that has just opened a new folder.
pub spec fn Slot.opened(first: Move) -> Slot { Slot { folder: Folder.new(), last_move: first } }

// Returns the folder, if this desk holds it.
pub fn Slot.held(self) -> edit Folder? { @folder }

// The number of its last move, or 0. It takes a folder only by a later move than this.
pub fn Slot.move_number(self) -> Int {
  claim if @last_move is some(move) { result == move.number } else { result == 0 }

  @last_move?.number else 0
}

// Gives up the folder, if this desk holds it.
pub fn Slot.hand_over(edit self, to: Str) {
  folder = @folder.take() else return
  move = Move { number: @move_number() + 1, to }
  @last_move = move
  @outgoing = Handover { move, folder }
}

// Takes in a folder, and returns false if the handover is a repeat or has been overtaken.
pub fn Slot.accept(edit self, handover: Handover) -> Bool {
  @take_in(handover.move, handover.folder)
}

// Opens an empty folder in place of a lost one, and returns false if it has done so already.
pub fn Slot.open(edit self, first: Move) -> Bool { @take_in(first, Folder.new()) }

fn Slot.take_in(edit self, move: Move, folder: Folder) -> Bool {
  if move.number <= @move_number() { return false }
  @last_move = move
  @folder = folder
  @outgoing = none  // A handover that's older than this move has arrived, or was of a lost folder.
  true
}

// Records that a handover has arrived, and returns false if that's nothing new.
pub fn Slot.acknowledge(edit self, move_number: Int) -> Bool {
  if @outgoing?.move.number != move_number { return false }
  @outgoing = none
  true
}

test "a late handover doesn't bring back an old copy of the folder" {
  var day = Slot.first(Step { id: 0, name: "invoice", desk: "day" }), night = Slot.empty()
  day.hand_over("night")
  there = day.outgoing else panic("day held it")
  expect day.held() is none and night.accept(there) and not night.accept(there)

  night.hand_over("day")
  back = night.outgoing else panic("night held it")
  expect day.accept(back) and day.outgoing is none and day.held() is not none
  expect not night.accept(there) and night.held() is none
  expect not night.acknowledge(there.move.number) and night.acknowledge(back.move.number)
}
