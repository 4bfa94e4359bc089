// How the office learns which folders were lost with the desks that it has written off.
//
// A desk that has heard of a write-off takes no folder from that desk, and hands it none. So it can
// say once and for all where it last saw each folder go. The answers are given at different times,
// and folders move on in between, but only among the remaining desks. So a folder is lost exactly
// if the latest move that any of them knows of was to a written-off desk.
import ./diagram { Diagram, Step, StepId }
import ./message { Answer, Bulletin }
import ./slot { Move }

pub data RollCall {
  bulletin: Int,  // The latest write-off's. Acknowledging an earlier one is no answer.
  answers: Map<Text, Answer> = Map(),
}

// The remaining desks that have yet to answer, in the order that they were declared in.
pub fn RollCall.unanswered(self, diagram: Diagram, latest: Bulletin) -> List<Text> {
  diagram.desks.keys().filter(desk => not latest.written_off.has(desk) and not @answers.has(desk))
}

// The steps whose folders are lost, once every answer is in.
pub fn RollCall.lost(self, diagram: Diagram, latest: Bulletin) -> Set<StepId> {
  claim every id in result {
    id < diagram.steps.size and @shows_lost(diagram.steps[id], latest)
  }

  moves = @latest_moves(diagram, latest)
  Set.of(diagram.steps.map(step => step.id).filter(id => latest.written_off.has(moves[id].to)))
}

fn RollCall.latest_moves(self, diagram: Diagram, latest: Bulletin) -> List<Move> {
  claim result.size == diagram.steps.size
  claim every id, move in result { @is_latest(move, diagram.steps[id], latest) }

  var moves = diagram.steps.map(step => latest.first_move(step))
  for _, answer in @answers {
    invariant moves.size == diagram.steps.size
    invariant every id, move in moves {
      first = latest.first_move(diagram.steps[id])
      first.number <= move.number
        and (move == first or any _, given in @answers { given.get(id) == move })
    }

    invariant every desk, given in @answers {
      _rest.has(desk) or every id, move in moves {
        if given.get(id) is some(seen) { seen.number <= move.number }
      }
    }

    keep_later(edit moves, answer)
  }

  moves
}

fn keep_later(edit moves: List<Move>, answer: Answer) {
  claim moves.size == old moves.size
    and every id, had in old moves { moves[id] == later_of(had, answer.get(id)) }

  for step, move in answer {
    invariant moves.size == old moves.size and every id, had in old moves {
      moves[id] == if _rest.has(id) { had } else { later_of(had, answer.get(id)) }
    }

    if move.number > moves[step].number { moves[step] = move }
  }
}

spec fn later_of(had: Move, seen: Move?) -> Move {
  if seen is some(move) and move.number > had.number { move } else { had }
}

// For claims: every remaining desk has answered.
pub spec fn RollCall.is_complete(self, diagram: Diagram, latest: Bulletin) -> Bool {
  every desk in diagram.desks { latest.written_off.has(desk) or @answers.has(desk) }
}

// This is the folder's first move or is in an answer, and none of those is later.
pub spec fn RollCall.is_latest(self, move: Move, step: Step, latest: Bulletin) -> Bool {
  first = latest.first_move(step)
  (move == first or any _, answer in @answers { answer.get(step.id) == move })
    and first.number <= move.number
    and every _, answer in @answers {
      if answer.get(step.id) is some(seen) { seen.number <= move.number }
    }
}

pub spec fn RollCall.shows_lost(self, step: Step, latest: Bulletin) -> Bool {
  any move: Move {
    @is_latest(move, step, latest) and latest.written_off.has(move.to)
  }
}
