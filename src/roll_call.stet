// How the office learns which folders were lost with the desks that it has written off.
//
// A desk that has heard of a write-off takes no folder from that desk, and hands it none. So it can
// say once and for all where it last saw each folder go. The answers are given at different times,
// and folders move on in between, but only among the remaining desks. So a folder is lost exactly
// if the latest move that any of them knows of was to a written-off desk.
import ./diagram { Diagram, StepId }
import ./message { Answer, Bulletin }

pub data RollCall {
  bulletin: Int,  // The latest write-off's. Acknowledging an earlier one is no answer.
  answers: Map<Text, Answer> = Map(),
}

// The remaining desks that have yet to answer, in the order that they were declared in.
pub fn RollCall.unanswered(self, diagram: Diagram, latest: Bulletin) -> List<Text> {
  diagram.desks.keys().filter(desk => not latest.written_off.has(desk) and not @answers.has(desk))
}

// The steps whose folders are lost, once every answer is in.
pub fn RollCall.lost(self, diagram: Diagram, latest: Bulletin) -> Set<StepId> {
  var moves = diagram.steps.map(step => latest.first_move(step))
  for _, answer in @answers {
    for step, move in answer {
      if move.number > moves[step].number { moves[step] = move }
    }
  }

  Set.of(diagram.steps.map(step => step.id).filter(id => latest.written_off.has(moves[id].to)))
}
