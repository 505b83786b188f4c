// Sets a camera's clock from its sync frames, which are pictures whose real time the desk knows.
part sync_rules

import ./clock { Estimate, Fix, Testimony }
import ./placing { Shot }
import ./record
import ./timeline { Span }

const time_slack_seconds = 10
const link_slack_seconds = 5

// A sync frame, and the offsets that it allows.
data Frame { id: Text, offsets: Span } where offsets.first <= offsets.last

// A sync frame that links to a camera whose clock isn't fixed.
pub data UnusedLink { id: Text, camera: Text }

pub fn unused_link(shot: Shot) -> UnusedLink? {
  camera = try shot.photo.linked_camera()
  if shot.linked_clock is none { UnusedLink { id: shot.photo.id, camera } } else { none }
}

// All the record's times that a sync frame may be from. A link to an unfixed clock gives none.
fn window_of(shot: Shot) -> Span? {
  match try shot.photo.sync {
    :time(time) => Span { first: time, last: time }.widened(time_slack_seconds)
    :minute(span) => record.window_around(span)
    :link(_, time) => (try shot.linked_clock).window_of(time).widened(link_slack_seconds)
  }
}

fn frame_in(shot: Shot) -> Frame? {
  claim (result is not none) == is_usable(shot)
  claim if result is some(frame) {
    every offset: Int {
      allows(shot, offset) == (frame.offsets.first <= offset <= frame.offsets.last)
    }
  }

  window = try window_of(shot)
  time = try shot.photo.time
  Frame {
    id: shot.photo.id,
    offsets: Span { first: time - window.last, last: time - window.first },
  }
}

// Goes by the sync frames among these shots, which are in the order taken. Returns none if
// there are none that can be used.
pub fn estimate(shots: [Shot], testimony: Testimony) -> Estimate? {
  claim (result is none) == every shot in shots { not is_usable(shot) }
  claim if result is some(outcome) { goes_by_frames(shots, outcome) }

  // Events contradict sync frames just when no offset that they allow is within one vote of the
  // best.
  claim if result is some(:fixed(_)) {
    any offset: Int {
      all_allow(shots, offset) and clock.is_contender(testimony, offset)
    }
  }

  claim if result is some(:frames_contradicted(events)) {
    clock.is_most(testimony, events) and every offset: Int {
      if all_allow(shots, offset) { not clock.is_contender(testimony, offset) }
    }
  }

  frames = shots.filter_map(frame_in)
  prove frames.size == shots.count(shot => is_usable(shot))
  prove every offset: Int {
    all_allow(shots, offset) == frames.all(frame => frame.offsets.has(offset))
  }

  var range = (try frames.first()).offsets
  for at, frame in frames {
    invariant range.first <= range.last
    invariant every offset: Int {
      if at > 0 {
        range.has(offset) == frames[..at].all(earlier => earlier.offsets.has(offset))
      }
    }

    invariant if at == 0 { range == frames[0].offsets }

    range = range.shared_with(frame.offsets) else {
      earlier = frames.first_where(other => not other.offsets.overlaps(frame.offsets))
        else panic("each end of the range is an earlier frame's")
      return :frames_disagree(earlier.id, frame.id)
    }
  }

  prove every offset: Int {
    all_allow(shots, offset) == (range.first <= offset <= range.last)
  }

  prove all_allow(shots, range.first)
  if testimony.votes_against(range) is some(events) { return :frames_contradicted(events) }

  // Of two middle offsets, this is the faster.
  offset = range.first + (range.last - range.first + 1) / 2
  :fixed(Fix { offset, range, basis: :sync_frames(frames.size) })
}
