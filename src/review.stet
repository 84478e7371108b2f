// The state of a review, and the steps that change it.
import ./adjustment { Adjustment, Unsolvable, adjust, remaining }
import ./network { Network }
import ./snooping { Criteria, Suspect, is_worst_outlier, propose }

pub data Rejection {
  suspect: Suspect,
  note: Text,          // The engineer's own words, which may be empty.
  before: Adjustment,  // Kept so that going back is exact, and can't fail.
}

pub type Review {
  pub readonly survey: Network,
  pub readonly criteria: Criteria,
  pub readonly current: Adjustment,
  pub readonly rejections: List<Rejection> = [],
  // Declining a proposal is a step too, and no other can follow it.
  pub readonly is_declined: Bool = false,
}
  // Just the rejected observations are out of the adjustment, and the same went for earlier ones.
  claim leaves_out(@current, @survey, @rejections)
  claim every k, rejection in @rejections {
    leaves_out(rejection.before, @survey, @rejections[..k])
  }
  // There are never more rejections than the network can spare.
  claim @survey.observations.size - @rejections.size
    >= 2 * @survey.points.count(point => not point.is_fixed)
  // Each was the worst outlier of its time.
  claim every rejection in @rejections {
    is_worst_outlier(rejection.suspect, rejection.before.fits, @criteria)
  }

spec fn leaves_out(adjusted: Adjustment, survey: Network, rejections: [Rejection]) -> Bool {
  adjusted.left_out == rejections.map(rejection => rejection.suspect.fit.observation)
    and adjusted.unknowns == survey.unknowns()
    and adjusted.fits.map(fit => fit.observation) == remaining(survey, adjusted.left_out)
    and adjusted.fits.size + rejections.size == survey.observations.size
}

// Leaving out an index that was still in lowers the number that remain by exactly one.
proof fn one_fewer_remains(count: Size, left_out: [Size], index: Size) {
  require not left_out.has(index)
  claim range_list(0, count).count(i => not (left_out + [index]).has(i))
    == range_list(0, count).count(i => not left_out.has(i)) - if index < count { 1 } else { 0 }

  if count > 0 { one_fewer_remains(count - 1, left_out, index) }
}

pub type Refusal = nothing_proposed | unsolvable(Unsolvable)

pub fn Review.new(take survey: Network, criteria: Criteria) -> Review {
  claim if succeeds { result.rejections.is_empty() and not result.is_declined }
  claim if succeeds {
    identical(result.survey, old survey) and identical(result.criteria, criteria)
  }

  claim if fails { adjust failed _ }

  current = adjust(survey, [])
  Review { survey, criteria, current }
}

pub fn Review.proposal(self) -> Suspect? {
  claim identical(result, if @is_declined { none } else { propose(@current.fits, @criteria) })

  if @is_declined { return none }
  propose(@current.fits, @criteria)
}

// Rejects the proposed observation, and adjusts again without it.
pub fn Review.reject(edit self, note: Str) {
  claim if fails { identical(self, old self) }
  claim if succeeds {
    (old self).proposal() is some(suspect)
      and @current.left_out == (old @current.left_out) + [suspect.fit.observation]
      and identical(
        @rejections,
        (old @rejections) + [Rejection { suspect, note, before: old @current }],
      )
  }

  // It's refused only if there's no proposal, or what would remain can't be adjusted.
  claim if fails { (old self).proposal() is none or adjust failed _ }
  claim before adjust(survey, left_out) {
    identical(survey, old @survey)
      and (old self).proposal() is some(suspect)
      and left_out == (old @current.left_out) + [suspect.fit.observation]
  }

  suspect = @proposal() else fail Refusal.nothing_proposed
  after = adjust(@survey, @current.left_out + [suspect.fit.observation]) catch e {
    fail Refusal.unsolvable(e)
  }

  prove remaining(@survey, @current.left_out).has(suspect.fit.observation)
  proof one_fewer_remains(@survey.observations.size, @current.left_out, suspect.fit.observation)
  before = replace(edit @current, after)
  @rejections.push(Rejection { suspect, note, before })
}

// Keeps the proposed observation. The runner-up isn't proposed in its place, since it may well be
// a good reading that this one has dragged along.
pub fn Review.decline(edit self) {
  claim identical(self, Review { ..old self, is_declined: succeeds or old @is_declined })
  claim succeeds == ((old self).proposal() is not none)

  if @proposal() is none { fail Refusal.nothing_proposed }
  @is_declined = true
}

pub fn Review.can_go_back(self) -> Bool { @is_declined or not @rejections.is_empty() }

// Undoes the last step, and returns false if there is none.
pub fn Review.go_back(edit self) -> Bool {
  claim result == (old self).can_go_back()

  if @is_declined {
    @is_declined = false
    return true
  }

  last = @rejections.pop() else return false
  @current = take last.before
  true
}

pub proof fn going_back_undoes_a_rejection(start: Review, note: Str) {
  claim if after_reject_and_back(start, note) returns review { identical(review, start) }
}

pub proof fn going_back_undoes_declining(start: Review) {
  claim identical(after_decline_and_back(start), start)
}

fn after_reject_and_back(start: Review, note: Str) -> Review {
  var review = copy start
  review.reject(note) catch _ { return review }
  _ = review.go_back()
  review
}

fn after_decline_and_back(start: Review) -> Review {
  var review = copy start
  review.decline() catch _ { return review }
  _ = review.go_back()
  review
}
