// The terms of the claims about sync frames, and their lemma. None of this runs.
part of sync

pub spec fn is_usable(shot: Shot) -> Bool {
  shot.photo.time is not none
    and shot.photo.sync is some(sync)
    and if sync is :link(_, _) { shot.linked_clock is not none }
}

// Whether the offset suits this picture. Any offset suits one that isn't a usable sync frame.
pub spec fn allows(shot: Shot, offset: Int) -> Bool {
  if shot.photo.time is some(own) and shot.photo.sync is some(sync) {
    match sync {
      :time(time) => time - 10 <= own - offset <= time + 10
      :minute(span) => span.first - 30 <= own - offset <= span.last + 90
      :link(_, time) => if shot.linked_clock is some(fix) {
        time - fix.range.last - 5 <= own - offset <= time - fix.range.first + 5
      }
    }
  }
}

pub spec fn all_allow(shots: [Shot], offset: Int) -> Bool {
  every shot in shots { allows(shot, offset) }
}

// With a usable sync frame, a clock is fixed or contradicted if some offset suits them all. Its
// margin is just those offsets, and its own is the middle one, or the faster of two.
pub spec fn goes_by_frames(shots: [Shot], outcome: Estimate) -> Bool {
  usable = shots.count(shot => is_usable(shot))
  match outcome {
    :fixed(fix) => match fix.basis {
      :events(_) => usable == 0
      :sync_frames(count) => count == usable > 0
        and fix.range.first <= fix.offset <= fix.range.last
        and 0 <= (fix.offset - fix.range.first) - (fix.range.last - fix.offset) <= 1
        and every offset: Int {
          all_allow(shots, offset) == (fix.range.first <= offset <= fix.range.last)
        }
    }
    :too_few_events(_) | :ambiguous => usable == 0
    :frames_disagree(_, _) => every offset: Int { not all_allow(shots, offset) }
    :frames_contradicted(_) => usable > 0 and any offset: Int { all_allow(shots, offset) }
  }
}

// Whether the picture's sync is right, if this is its camera's true offset. For a link, the other
// camera's true offset is within its margin, and the pictures are at most five seconds apart.
pub spec fn is_right(shot: Shot, offset: Int) -> Bool {
  if shot.photo.sync is some(:link(_, time)) {
    if shot.photo.time is some(own) and shot.linked_clock is some(fix) {
      any theirs in fix.range.first..=fix.range.last { -5 <= (own - offset) - (time - theirs) <= 5 }
    }
  } else {
    allows(shot, offset)
  }
}

// Right sync frames never disagree, or leave the true offset outside a margin that they've set.
pub spec fn keeps_true_offset(shots: [Shot], outcome: Estimate) -> Bool {
  every offset: Int {
    if every shot in shots { is_right(shot, offset) } {
      outcome is not :frames_disagree(_, _)
        and if outcome is :fixed(fix) and fix.basis is :sync_frames(_) {
          fix.range.first <= offset <= fix.range.last
        }
    }
  }
}

pub proof fn order_is_ignored(a: [Shot], b: [Shot], outcome: Estimate) {
  require is_permutation(a, b), goes_by_frames(a, outcome)
  claim goes_by_frames(b, outcome)
}
