// The terms that the claims use for all that the office has announced. Read this before
// custody.stet, which holds each desk's bulletin against it.
import ./diagram { StepId }
import ./message { Bulletin }
import ./slot { Move }

pub spec data News {
  bulletins: List<Frozen<Bulletin>>,
  latest: Frozen<Bulletin>,
  first_moves: List<Move>,  // Each step's move 0, to the desk that the diagram gives it to.
  write_off_bulletin: Int,  // The number of the last one that wrote a desk off, or else 1.
}

pub spec fn News.has(self, bulletin: Frozen<Bulletin>) -> Bool {
  @bulletins.get(bulletin.number - 1) is some(issued) and identical(issued, bulletin)
}

pub spec fn News.is_written_off(self, desk: Text) -> Bool { @latest.written_off.has(desk) }

// The move by which the step's latest folder began.
pub spec fn News.first_move(self, step: StepId) -> Move? {
  @latest.new_folders.get(step) else @first_moves.get(step)
}

// A folder can't have made a move without a later bulletin than it had for the one before.
pub spec fn is_in_reach(move: Move, step: StepId, bulletin: Bulletin) -> Bool {
  move.number < bulletin.number
    or (move.number == bulletin.number and bulletin.desks.get(step) == move.to)
}

// The bulletins are numbered in order, and none takes back what an earlier one said.
pub spec fn News.is_consistent(self, step_count: Int) -> Bool {
  @latest.number == @bulletins.size
    and @has(@latest)
    and @latest.is_for(step_count)
    and every first in @first_moves { first.number == 0 }
    and 1 <= @write_off_bulletin <= @latest.number
    and every at, bulletin in @bulletins {
      bulletin.number == at + 1
        and @latest.follows(bulletin)
        and (bulletin.number < @write_off_bulletin
          or identical(bulletin.written_off, @latest.written_off))
        and every earlier in 0..at { bulletin.follows(@bulletins[earlier]) }
        and every step: StepId {
          if bulletin.new_folders.get(step) is some(first) {
            step < step_count and first.number > 0 and is_in_reach(first, step, bulletin)
          }
        }
    }
}

pub spec fn News.followed_by(self, next: Frozen<Bulletin>) -> News {
  has_same_write_offs = identical(next.written_off, @latest.written_off)
  News {
    bulletins: @bulletins + [next],
    latest: next,
    first_moves: @first_moves,
    write_off_bulletin: if has_same_write_offs { @write_off_bulletin } else { next.number },
  }
}
