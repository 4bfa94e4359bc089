// The terms that the claims use for all that the office has announced.
import ./diagram { StepId }
import ./message { Bulletin }

pub spec data News {
  bulletins: List<Frozen<Bulletin>>,
  latest: Frozen<Bulletin>,
  first_desks: List<Text>,  // The desk that the diagram gives each step to.
  roll_call: Int,           // The bulletin that last added to the written-off desks, or else 1.
}

pub spec fn News.has(self, bulletin: Frozen<Bulletin>) -> Bool {
  @bulletins.get(bulletin.number - 1) is some(issued) and identical(issued, bulletin)
}

pub spec fn News.is_written_off(self, desk: Text) -> Bool { @latest.written_off.has(desk) }

// The desk at which the step's latest folder began.
pub spec fn News.first_desk(self, step: StepId) -> Text? {
  if @latest.new_folders.get(step) is some(first) { first.to } else { @first_desks.get(step) }
}

// A folder can't have made a move without a later bulletin than it had for the one before.
pub spec fn is_in_reach(move: Int, to: Text, step: StepId, bulletin: Bulletin) -> Bool {
  move < bulletin.number or (move == bulletin.number and bulletin.desks.get(step) == to)
}

pub spec fn News.is_consistent(self, step_count: Int) -> Bool {
  @latest.number == @bulletins.size
    and @has(@latest)
    and @latest.is_for(step_count)
    and 1 <= @roll_call <= @latest.number
    and every at, bulletin in @bulletins {
      bulletin.number == at + 1
        and @latest.follows(bulletin)
        and (bulletin.number < @roll_call or identical(bulletin.written_off, @latest.written_off))
        and every earlier in 0..at { bulletin.follows(@bulletins[earlier]) }
        and every step: StepId {
          if bulletin.new_folders.get(step) is some(first) {
            step < step_count
              and first.number > 0
              and is_in_reach(first.number, first.to, step, bulletin)
          }
        }
    }
}

pub spec fn News.followed_by(self, next: Frozen<Bulletin>) -> News {
  is_same_call = identical(next.written_off, @latest.written_off)
  News {
    bulletins: @bulletins + [next],
    latest: next,
    first_desks: @first_desks,
    roll_call: if is_same_call { @roll_call } else { next.number },
  }
}
