// The terms of the claims about a finished review, and their lemmas. None of this runs.
part of review

spec fn photos_of(camera: Camera) -> [Photo] { camera.pictures.map(picture => picture.photo) }

spec fn taken_by(camera: Str, shots: [Shot]) -> [Shot] {
  shots.filter(shot => shot.photo.camera == camera)
}

spec fn has_no_links(photos: [Photo], camera: Str) -> Bool {
  every photo in photos {
    if photo.camera == camera { photo.sync is not some(:link(_, _)) }
  }
}

spec fn fix_in(estimate: Estimate) -> Fix? {
  if estimate is :fixed(fix) { fix } else { none }
}

// Events only fix a clock if its offset fits three of these pictures to events in three minutes.
spec fn rests_on_three_minutes(record: Record, shots: [Shot], estimate: Estimate) -> Bool {
  if estimate is :fixed(fix) and fix.basis is :events(_) {
    placing.shows_three_minutes(record, shots, fix.offset)
  }
}

// Two of those are pictured live, and the margin has every offset that the live pictures allow.
spec fn withstands_late_pictures(record: Record, shots: [Shot], estimate: Estimate) -> Bool {
  if estimate is :fixed(fix) and fix.basis is :events(_) {
    placing.shows_two_live(record, shots, fix.offset) and every offset: Int {
      if placing.explains_live(record, shots, offset) {
        fix.range.first <= offset <= fix.range.last
      }
    }
  }
}

// Every picture with a time is placed, and paired, by the camera's one offset. If the clock isn't
// fixed, none is.
spec fn shares_one_offset(camera: Camera) -> Bool {
  every picture in camera.pictures {
    if camera.clock is :fixed(fix) and picture.photo.time is some(time) {
      picture.placement is some(placed)
        and placed.time == time - fix.offset
        and placed.window.first == time - fix.range.last
        and placed.window.last == time - fix.range.first
        and if picture.event is some(event) { pairing.is_seen_at(event, placed.time) }
    } else {
      picture.placement is none and picture.event is none
    }
  }
}

// Pictures are listed by camera time, and a later one is never paired with an earlier minute.
spec fn keeps_order(camera: Camera) -> Bool {
  every at, later in camera.pictures {
    every earlier in camera.pictures[..at] {
      (if earlier.photo.time is some(a) and later.photo.time is some(b) { a <= b })
        and if earlier.event is some(a) and later.event is some(b) { a.span.first <= b.span.first }
    }
  }
}

// Whether a picture's window is its own camera time less the camera's range of offsets, or none if
// it has no time or the clock isn't fixed.
spec fn is_own_window(camera: Camera, photo: Photo, window: Span?) -> Bool {
  if camera.clock is :fixed(fix) and photo.time is some(time) {
    window is some(taken)
      and taken.first == time - fix.range.last
      and taken.last == time - fix.range.first
      and taken.first <= time - fix.offset <= taken.last
  } else {
    window is none
  }
}

// Whether these findings keep every rule about players and scores, for a picture from this window.
spec fn is_judged(record: Record, caption: Caption, window: Span?, findings: [Finding]) -> Bool {
  (every finding in findings {
    (any mention in caption.mentions {
      not identity.is_correct(record, mention, window)
        and identity.is_fair(record, caption, mention, window, finding)
    })
      or any stated in caption.scores {
        not scores.is_correct(record, caption, stated, window)
          and scores.is_fair(record, caption, stated, window, finding)
      }
  })
    and (every mention in caption.mentions {
      if identity.plays_after_leaving(record, mention, window) {
        any finding in findings { finding.problem is :impossible(_, :already_off(_)) }
      }
    })
    and every stated in caption.scores {
      if not scores.is_correct(record, caption, stated, window) {
        any finding in findings { scores.is_fair(record, caption, stated, window, finding) }
      }
    }
}

// A picture's findings are the checks' answer for its own caption and its own window, and no other.
spec fn judges_each_picture(record: Record, shots: [Shot], camera: Camera) -> Bool {
  every picture in camera.pictures {
    window = picture.placement?.window
    is_own_window(camera, picture.photo, window) and any shot in shots {
      shot.photo == picture.photo
        and is_judged(record, shot.caption, window, picture.findings)
        and if check(record, shot.caption, window) returns findings { picture.findings == findings }
    }
  }
}

proof fn reading_keeps_cameras(shots: [Shot], camera: Str) {
  claim taken_by(camera, shots).map(shot => shot.photo)
    == shots.map(shot => shot.photo).filter(photo => photo.camera == camera)
}

proof fn other_shots_are_ignored(record: Record, shots: [Shot], camera: Camera) {
  require judges_each_picture(record, taken_by(camera.name, shots), camera)
  claim judges_each_picture(record, shots, camera)
}
