// What a search is asked, and what it promises of the list that it returns.
import ./pattern { Limits, Pattern }
import ./score { Score }
import ./shortlist { may_follow }
import ./wheel { Wheel }

// Nobody compares more patterns than this, and a longer list can take minutes and gigabytes.
pub const max_patterns = 100

// `wanted` is the most patterns to list.
pub data Question { wheel: Wheel, limits: Limits, wanted: Int }

// The same question, for a rim with no broken holes.
pub fn Question.intact(self) -> Question { Question { ..self, wheel: @wheel.intact() } }

pub data Found { pattern: Pattern, score: Score }

// What a search may have missed by stopping early, from least to most.
pub type Missed = nothing | more_even | more_spokes

pub data Findings { best: List<Found>, missed: Missed }

pub fn Findings.most_spokes(self) -> Int { @best.first()?.pattern.spokes.size else 0 }

pub fn Findings.rules_out_all(self) -> Bool { @best.is_empty() and @missed != :more_spokes }

// Every function that makes a list of patterns claims this of it.
pub spec fn answers(best: [Found], question: Question) -> Bool {
  // The patterns are for the wheel and the limits that were asked about.
  (every found in best {
    found.pattern.mounting.wheel == question.wheel and found.pattern.limits == question.limits
  })
    // There are no more than were asked for, and they're in the order of their scores.
    and best.size <= question.wanted
    and every j in 0..best.size {
      every i in 0..j { may_follow(best[j].score, best[i].score) }
    }
}
