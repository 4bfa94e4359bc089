// A desk's place for one step's folder, and the rules by which the folder moves between desks.
//
// A desk gives a folder up before it sends it, and can't take it back, so two desks never hold it
// at once. Moves are numbered, so a repeated or late handover can't bring back an old copy.
import ./folder { Folder }

// One of a folder's moves, and the desk that it was to. Move 0 is to the step's first desk.
pub data Move { number: Int, to: Text }

pub data Handover { to: Text, move: Int, folder: Folder }

pub type Slot {
  folder: Folder? = none,
  pub readonly outgoing: Handover? = none,  // This is kept until it's acknowledged.
  pub readonly last_move: Int = 0,          // The latest move that this desk had a part in.
  pub readonly sent_to: Text? = none,       // Where that move was to, if this desk made it.
}

pub fn Slot.empty() -> Slot { Slot {} }

// The slot of the desk that the diagram gives the step to.
pub fn Slot.first() -> Slot { Slot { folder: Folder.new() } }

// For claims: the slot of a desk that has just opened a new folder.
pub spec fn Slot.opened(move: Int) -> Slot { Slot { folder: Folder.new(), last_move: move } }

// Returns the folder, if this desk holds it.
pub fn Slot.held(self) -> edit Folder? { @folder }

// Gives up the folder, if this desk holds it.
pub fn Slot.hand_over(edit self, to: Str) {
  folder = @folder.take() else return
  @last_move += 1
  @sent_to = to
  @outgoing = Handover { to, move: @last_move, folder }
}

// Takes in a folder, and returns false if the handover is a repeat or has been overtaken.
pub fn Slot.accept(edit self, handover: Handover) -> Bool {
  if handover.move <= @last_move { return false }
  @last_move = handover.move
  @sent_to = none
  @folder = handover.folder
  @outgoing = none  // The folder has come back, so the handover that took it away did arrive.
  true
}

// Opens an empty folder in place of a lost one, and returns false if it has done so already.
pub fn Slot.open(edit self, first: Move) -> Bool {
  @accept(Handover { to: first.to, move: first.number, folder: Folder.new() })
}

// Records that a handover has arrived, and returns false if that's nothing new.
pub fn Slot.acknowledge(edit self, move: Int) -> Bool {
  if @outgoing?.move != move { return false }
  @outgoing = none
  true
}

test "a late handover doesn't bring back an old copy of the folder" {
  var day = Slot.first(), night = Slot.empty()
  day.hand_over("night")
  there = day.outgoing else panic("day held it")
  expect day.held() is none and night.accept(there) and not night.accept(there)

  night.hand_over("day")
  back = night.outgoing else panic("night held it")
  expect day.accept(back) and day.outgoing is none and day.held() is not none
  expect not night.accept(there) and night.held() is none
  expect not night.acknowledge(there.move) and night.acknowledge(back.move)
}
