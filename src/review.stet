// The state of a review, and the steps that change it.
import ./adjustment { Adjustment, Trial, Unsolvable, adjust, holds_fixed_points, remaining }
import ./network { Network, is_held }
import ./snooping { Criteria, Suspect, is_worst_outlier, propose }

// What a step did, with the numbers from just before it.
pub type Change = rejected(Suspect) | freed(Trial)

// `before` and `was_declined` are kept so that going back is exact, and can't fail.
pub data Step {
  change: Change,
  note: Text,  // The engineer's own words, which may be empty.
  before: Adjustment,
  was_declined: Bool,
}

pub type Review {
  pub readonly survey: Network,  // As the file has it, whichever points have been set free.
  pub readonly criteria: Criteria,
  pub readonly current: Adjustment,
  pub readonly steps: List<Step> = [],
  // Declining a proposal can be undone too, but it has no number and isn't listed.
  pub readonly is_declined: Bool = false,
}
  // Just the rejected observations are out of the adjustment, and just the freed points have left
  // the file's coordinates. The same went for earlier adjustments.
  claim results_from(@current, @survey, @steps)
  claim every k, step in @steps { results_from(step.before, @survey, @steps[..k]) }
  // There are never more rejections than the network can spare.
  claim @survey.observations.size - @current.left_out.size
    >= 2 * range_list(0, @survey.points.size).count(i => not is_held(@survey, @current.freed, i))
  // Each rejection was the worst outlier of its time, and each freed point was still fixed.
  claim every step in @steps { was_offered(step, @survey, @criteria) }

pub spec fn Step.observation(self) -> Size? {
  if @change is :rejected(suspect) { suspect.fit.observation } else { none }
}

pub spec fn Step.point(self) -> Size? {
  if @change is :freed(trial) { trial.point } else { none }
}

spec fn results_from(adjusted: Adjustment, survey: Network, steps: [Step]) -> Bool {
  adjusted.left_out == steps.filter_map(step => step.observation())
    and adjusted.freed == steps.filter_map(step => step.point())
    and adjusted.left_out.size + adjusted.freed.size == steps.size
    and adjusted.unknowns == survey.unknowns(adjusted.freed)
    and adjusted.fits.map(fit => fit.observation) == remaining(survey, adjusted.left_out)
    and adjusted.fits.size + adjusted.left_out.size == survey.observations.size
    and holds_fixed_points(adjusted, survey)
}

spec fn was_offered(step: Step, survey: Network, criteria: Criteria) -> Bool {
  match step.change {
    :rejected(suspect) => is_worst_outlier(suspect, step.before.fits, criteria)
      and not step.before.left_out.has(suspect.fit.observation)
    :freed(trial) => is_held(survey, step.before.freed, trial.point)
      and any each in step.before.trials { identical(each, trial) }
  }
}

// Leaving out an index that was still in lowers the number that remain by exactly one.
proof fn one_fewer_remains(count: Size, left_out: [Size], index: Size) {
  require not left_out.has(index)
  claim range_list(0, count).count(i => not (left_out + [index]).has(i))
    == range_list(0, count).count(i => not left_out.has(i)) - if index < count { 1 } else { 0 }

  if count > 0 { one_fewer_remains(count - 1, left_out, index) }
}

pub type Refusal = nothing_proposed | not_offered | unsolvable(Unsolvable)

pub fn Review.new(take survey: Network, criteria: Criteria) -> Review {
  claim if succeeds { result.steps.is_empty() and not result.is_declined }
  claim if succeeds {
    identical(result.survey, old survey) and identical(result.criteria, criteria)
  }

  claim if fails { adjust failed _ }

  current = adjust(survey, [])
  Review { survey, criteria, current }
}

pub fn Review.proposal(self) -> Suspect? {
  claim identical(result, if @is_declined { none } else { propose(@current.fits, @criteria) })

  if @is_declined { return none }
  propose(@current.fits, @criteria)
}

// Rejects the proposed observation, and adjusts again without it.
pub fn Review.reject(edit self, note: Str) {
  claim if fails { identical(self, old self) }
  claim if succeeds {
    (old self).proposal() is some(suspect)
      and @current.left_out == (old @current.left_out) + [suspect.fit.observation]
      and @current.freed == old @current.freed
      and identical(@steps, (old @steps) + [step_from(old self, :rejected(suspect), note)])
  }

  // It's refused only if there's no proposal, or what would remain can't be adjusted.
  claim if fails { (old self).proposal() is none or adjust failed _ }
  claim before adjust(survey, left_out, freed) {
    identical(survey, old @survey)
      and freed == old @current.freed
      and (old self).proposal() is some(suspect)
      and left_out == (old @current.left_out) + [suspect.fit.observation]
  }

  suspect = @proposal() else fail Refusal.nothing_proposed
  after = adjust(@survey, @current.left_out + [suspect.fit.observation], @current.freed) catch e {
    fail Refusal.unsolvable(e)
  }

  prove remaining(@survey, @current.left_out).has(suspect.fit.observation)
  proof one_fewer_remains(@survey.observations.size, @current.left_out, suspect.fit.observation)
  prove after.fits.size + 1 == @current.fits.size
  before = replace(edit @current, after)
  @steps.push(Step { change: :rejected(suspect), note, before, was_declined: false })
}

// Makes a fixed point a new one, and adjusts again with the same observations.
pub fn Review.set_free(edit self, point: Size, note: Str) {
  claim if fails { identical(self, old self) }
  claim if succeeds {
    @current.freed == (old @current.freed) + [point]
      and @current.left_out == old @current.left_out
      and not @is_declined
      and any trial in old @current.trials {
        trial.point == point
          and identical(@steps, (old @steps) + [step_from(old self, :freed(trial), note)])
      }
  }

  // It's refused only if the point isn't one of three or more that are fixed, or the network can't
  // be adjusted with it free.
  claim if fails {
    not is_held(@survey, @current.freed, point)
      or @survey.fixed_points(@current.freed).size < 3
      or adjust failed _
  }

  claim before adjust(survey, left_out, freed) {
    identical(survey, old @survey)
      and left_out == old @current.left_out
      and freed == (old @current.freed) + [point]
  }

  trial = @current.trials.first_where(each => each.point == point) else fail Refusal.not_offered
  after = adjust(@survey, @current.left_out, @current.freed + [point]) catch e {
    fail Refusal.unsolvable(e)
  }

  before = replace(edit @current, after)
  @steps.push(Step { change: :freed(trial), note, before, was_declined: @is_declined })
  @is_declined = false
}

spec fn step_from(review: Review, change: Change, note: Text) -> Step {
  Step { change, note, before: review.current, was_declined: review.is_declined }
}

// Keeps the proposed observation. The runner-up isn't proposed in its place, since it may well be
// a good reading that this one has dragged along.
pub fn Review.decline(edit self) {
  claim identical(self, Review { ..old self, is_declined: succeeds or old @is_declined })
  claim succeeds == ((old self).proposal() is not none)

  if @proposal() is none { fail Refusal.nothing_proposed }
  @is_declined = true
}

pub fn Review.can_go_back(self) -> Bool { @is_declined or not @steps.is_empty() }

// Undoes the last step, and returns false if there is none.
pub fn Review.go_back(edit self) -> Bool {
  claim result == (old self).can_go_back()

  if @is_declined {
    @is_declined = false
    return true
  }

  last = @steps.pop() else return false
  @is_declined = last.was_declined
  @current = take last.before
  true
}

// No two steps reject the same observation or free the same point, so none is listed twice.
pub proof fn no_step_is_repeated(review: Review, i: Size, j: Size) {
  require i < j < review.steps.size
  claim review.steps[i].observation() != review.steps[j].observation()
    or review.steps[i].point() != review.steps[j].point()
}

pub proof fn going_back_undoes_a_rejection(start: Review, note: Str) {
  claim if after_reject_and_back(start, note) returns review { identical(review, start) }
}

pub proof fn going_back_undoes_setting_free(start: Review, point: Size, note: Str) {
  claim if after_free_and_back(start, point, note) returns review { identical(review, start) }
}

pub proof fn going_back_undoes_declining(start: Review) {
  claim identical(after_decline_and_back(start), start)
}

fn after_reject_and_back(start: Review, note: Str) -> Review {
  var review = copy start
  review.reject(note) catch _ { return review }
  _ = review.go_back()
  review
}

fn after_free_and_back(start: Review, point: Size, note: Str) -> Review {
  var review = copy start
  review.set_free(point, note) catch _ { return review }
  _ = review.go_back()
  review
}

fn after_decline_and_back(start: Review) -> Review {
  var review = copy start
  review.decline() catch _ { return review }
  _ = review.go_back()
  review
}
