// Decides whether one placing is good enough to count as a win.

pub type Count = Int where it >= 1, "must be at least 1"

// How a dancer finished in one field. `competed` is the number who danced, and not the number who
// entered. `place` is none if she wasn't placed, and `tied` is how many hold it, including her.
pub data Standing { competed: Count, place: Count? = none, tied: Count = 1 }
  where if place is some(held) { tied - 1 <= competed - held } else { tied == 1 }

// Whether this could be her standing among some of the dancers in `whole`. Leaving dancers out
// can't add to those who were ahead of her, level with her or behind her.
pub fn Standing.is_within(self, whole: Standing) -> Bool {
  (some(own), some(overall)) = (@place, whole.place) else return @competed <= whole.competed
  own <= overall
    and @tied <= whole.tied
    and @competed - own - @tied <= whole.competed - overall - whole.tied
}

pub type MergeKind = ages | levels

// Says that several groups danced as one competition, and how she did within her own.
pub data Merge { kind: MergeKind, own_group: Standing }

pub data Outcome { overall: Standing, merge: Merge? = none }
  where if merge is some(merged) { merged.own_group.is_within(overall) }

// Two dancers who tie for 1st are both 1st under `highest_place`, and both 2nd under
// `lowest_place`.
pub type TieRule = highest_place | lowest_place

pub type MergeRule = whole_field | own_group

// How an organization reads a result, at every level.
pub data Judging { ties: TieRule, merged_ages: MergeRule, merged_levels: MergeRule }

// The first `places` places are wins, if at least `competed` dancers took part.
pub data Threshold { places: Count, competed: Count }

// Why a placing isn't a win.
pub type Shortfall = unplaced | placed_too_low | lost_on_tie | too_few(needed: Count)

pub fn Judging.merge_rule(self, kind: MergeKind) -> MergeRule {
  match kind {
    :ages => @merged_ages
    :levels => @merged_levels
  }
}

// The standing that the organization goes by.
pub fn Judging.standing(self, outcome: Outcome) -> Standing {
  claim result == match outcome.merge {
    some(Merge { kind: :ages, own_group }) if @merged_ages == :own_group => own_group
    some(Merge { kind: :levels, own_group }) if @merged_levels == :own_group => own_group
    else => outcome.overall
  }

  merge = outcome.merge else return outcome.overall
  match @merge_rule(merge.kind) {
    :whole_field => outcome.overall
    :own_group => merge.own_group
  }
}

pub spec fn is_win(judging: Judging, thresholds: [Threshold], outcome: Outcome) -> Bool {
  standing = judging.standing(outcome)
  place = standing.place else return false
  counted_place = if judging.ties == :lowest_place { place + standing.tied - 1 } else { place }
  any threshold in thresholds {
    counted_place <= threshold.places and standing.competed >= threshold.competed
  }
}

// Returns none if the placing is a win.
pub fn Judging.shortfall(self, thresholds: [Threshold], outcome: Outcome) -> Shortfall? {
  claim (result is none) == is_win(self, thresholds, outcome)

  // No way of reading a tie or a merge makes a win out of a field that was too small.
  claim if result is none {
    any threshold in thresholds { outcome.overall.competed >= threshold.competed }
  }

  standing = @standing(outcome)
  place = standing.place else return :unplaced
  counted_place = match @ties {
    :highest_place => place
    :lowest_place => place + (standing.tied - 1)
  }

  reached = thresholds.filter(threshold => counted_place <= threshold.places)
  if reached.min_by(threshold => threshold.competed) is some(easiest) {
    return if standing.competed >= easiest.competed { none } else { :too_few(easiest.competed) }
  }

  if thresholds.any(threshold => place <= threshold.places) {
    :lost_on_tie
  } else {
    :placed_too_low
  }
}
