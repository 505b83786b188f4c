// Reviews every photo against the record, one camera at a time.
part review_rules

import ./caption { Caption }
import ./clock { Estimate, Fix }
import ./findings { Finding }
import ./identity
import ./names { Directory }
import ./pairing
import ./photos { Photo }
import ./placing { Placement, Shot }
import ./record { Event, Record }
import ./scores
import ./sync { UnusedLink }
import ./timeline { Span }

// With no placement, time-based checks were unavailable.
pub data Picture { photo: Photo, placement: Placement?, event: Event?, findings: List<Finding> }

// The pictures are in the order that they were taken, after any that have no time.
pub data Camera {
  name: Text,
  clock: Estimate,
  unused_links: List<UnusedLink>,
  pictures: List<Picture>,
}

pub fn Camera.flagged(self) -> Int { @pictures.count(picture => not picture.findings.is_empty()) }

fn check(record: Record, caption: Caption, window: Span?) -> List<Finding> {
  proved require if window is some(taken) { taken.first <= taken.last }
  claim is_judged(record, caption, window, result)

  about_players =
    caption.mentions.flat_map(mention => identity.check(record, caption, mention, window))
  about_scores = caption.scores.filter_map(stated => scores.check(record, caption, stated, window))

  prove every stated in caption.scores {
    if not scores.is_correct(record, caption, stated, window) {
      any finding in about_scores { scores.is_fair(record, caption, stated, window, finding) }
    }
  }

  prove every finding in about_players {
    any mention in caption.mentions {
      not identity.is_correct(record, mention, window)
        and identity.is_fair(record, caption, mention, window, finding)
    }
  }

  prove every mention in caption.mentions {
    if identity.plays_after_leaving(record, mention, window) {
      any finding in about_players { finding.problem is :impossible(_, :already_off(_)) }
    }
  }

  about_players + about_scores
}

fn in_order(take shots: List<Shot>) -> List<Shot> {
  claim is_permutation(result, old shots)

  shots.sort_by_int(shot => shot.photo.time else Int.min_value())
  shots
}

fn clock_from(record: Record, ordered: [Shot]) -> Estimate {
  claim if every shot in ordered { not sync.is_usable(shot) } {
    result == clock.estimate(placing.gather_evidence(record, ordered))
  } else {
    result == sync.estimate(ordered, placing.gather_evidence(record, ordered))
  }

  claim sync.goes_by_frames(ordered, result)
  claim if result is :fixed(fix) { fix.range.first <= fix.offset <= fix.range.last }
  claim rests_on_three_minutes(record, ordered, result)
  claim withstands_late_pictures(record, ordered, result)

  testimony = placing.gather_evidence(record, ordered)
  sync.estimate(ordered, testimony) else clock.estimate(testimony)
}

fn review_camera(record: Record, name: Str, take own: List<Shot>) -> Camera {
  claim is_permutation(photos_of(result), (old own).map(shot => shot.photo))
  claim result.clock == clock_from(record, in_order(old own))
  claim rests_on_three_minutes(record, old own, result.clock)
  claim withstands_late_pictures(record, old own, result.clock)
  claim sync.goes_by_frames(old own, result.clock) and sync.keeps_true_offset(old own, result.clock)
  claim shares_one_offset(result) and keeps_order(result)
  claim result.name == name and judges_each_picture(record, old own, result)

  shots = in_order(own)
  estimate = clock_from(record, shots)
  pairs = if estimate is :fixed(fix) {
    pairing.pair(record, shots, fix)
  } else {
    List<Event?>.filled(shots.size, none)
  }

  var pictures = List<Picture>()
  for at, shot in shots {
    placement = placing.place(estimate, shot.photo)
    findings = check(record, shot.caption, placement?.window)
    pictures.push(Picture { photo: shot.photo, placement, event: pairs[at], findings })
  }

  // The pictures are the shots in order, which are the camera's own.
  prove every at, picture in pictures {
    picture.photo == shots[at].photo and picture.event == pairs[at]
  }

  prove if estimate is :fixed(fix) and fix.basis is :events(_) {
    placing.shows_three_minutes(record, old own, fix.offset)
  } by {
    if estimate is :fixed(fixed) {
      placing.order_is_ignored(record, shots, old own, fixed.offset)
    }
  }

  prove every offset: Int {
    if placing.explains_live(record, old own, offset) {
      placing.explains_live(record, shots, offset)
    }
  }

  proof sync.order_is_ignored(shots, old own, estimate)
  Camera { name, clock: estimate, unused_links: shots.filter_map(sync.unused_link), pictures }
}

fn read_all(record: Record, photos: [Photo]) -> List<Shot> {
  claim result.map(shot => shot.photo) == photos
  claim every shot in result {
    shot.caption == Caption.read(Directory(record), shot.photo.caption)
  }

  directory = Directory(record)
  photos.map(photo => Shot { photo, caption: Caption.read(directory, photo.caption) })
}

// The clocks of the cameras that links name. Those have no links themselves.
fn linked_clocks(record: Record, shots: [Shot]) -> Map<Text, Estimate> {
  claim every shot in shots {
    if shot.photo.sync is some(:link(name, _)) {
      result.get(name) == clock_from(record, in_order(taken_by(name, shots)))
    }
  }

  var clocks = Map<Text, Estimate>()
  if shots.all(shot => shot.photo.linked_camera() is none) { return clocks }
  by_camera = shots.group_by(shot => shot.photo.camera)
  for shot in shots {
    invariant every name, estimate in clocks {
      estimate == clock_from(record, in_order(taken_by(name, shots)))
    }

    name = shot.photo.linked_camera() else continue
    if clocks.has(name) { continue }
    own = by_camera.get(name) else panic("a link names a picture")
    clocks[name] = clock_from(record, in_order(own))
  }

  clocks
}

// Reads the captions, and follows the links.
fn shots_of(record: Record, photos: [Photo]) -> List<Shot> {
  claim result.map(shot => shot.photo) == photos
  claim every shot in result {
    shot.caption == Caption.read(Directory(record), shot.photo.caption)
  }

  // What a picture knows of another camera is the clock of the one that it links to, and no more.
  claim every shot in result {
    if shot.photo.sync is some(:link(name, _)) {
      shot.linked_clock
        == fix_in(clock_from(record, in_order(taken_by(name, read_all(record, photos)))))
    } else {
      shot.linked_clock is none
    }
  }

  // So a camera with no links is as it was read.
  claim every name: Text {
    if has_no_links(photos, name) {
      taken_by(name, result) == taken_by(name, read_all(record, photos))
    }
  }

  var shots = read_all(record, photos)
  clocks = linked_clocks(record, shots)
  for edit shot in shots {
    if shot.photo.linked_camera() is some(camera) { shot.linked_clock = clocks[camera].fix() }
  }

  shots
}

pub fn review(record: Record, photos: [Photo]) -> List<Camera> {
  claim every camera in result { shares_one_offset(camera) and keeps_order(camera) }
  claim every camera in result {
    judges_each_picture(record, shots_of(record, photos), camera)
  }

  // Every photo comes out once, under its own camera.
  claim every photo in photos { result.count(camera => camera.name == photo.camera) == 1 }
  claim every camera in result {
    is_permutation(photos_of(camera), photos.filter(photo => photo.camera == camera.name))
  }

  // A camera's review depends only on its own shots, so cameras never share a vote.
  claim every camera in result {
    camera == review_camera(record, camera.name, taken_by(camera.name, shots_of(record, photos)))
  }

  claim every camera in result {
    rests_on_three_minutes(record, taken_by(camera.name, shots_of(record, photos)), camera.clock)
  }

  claim every camera in result {
    withstands_late_pictures(record, taken_by(camera.name, shots_of(record, photos)), camera.clock)
  }

  claim every camera in result {
    own = taken_by(camera.name, shots_of(record, photos))
    sync.goes_by_frames(own, camera.clock) and sync.keeps_true_offset(own, camera.clock)
  }

  // A link goes by the very clock that the other camera's review has.
  claim every shot in shots_of(record, photos) {
    every other in result {
      if shot.photo.sync is some(:link(name, _))
          and name == other.name
          and has_no_links(photos, name) {
        shot.linked_clock == fix_in(other.clock)
      }
    }
  }

  shots = shots_of(record, photos)
  prove every shot in shots {
    taken_by(shot.photo.camera, shots).map(own => own.photo)
      == photos.filter(photo => photo.camera == shot.photo.camera)
  } by {
    reading_keeps_cameras(shots, shot.photo.camera)
  }

  cameras =
    shots.group_by(shot => shot.photo.camera).map((name, own) => review_camera(record, name, own))
  prove every camera in cameras {
    review_camera(record, camera.name, taken_by(camera.name, shots)) returns _
  }

  prove every camera in cameras {
    judges_each_picture(record, taken_by(camera.name, shots), camera)
  }

  prove every camera in cameras { judges_each_picture(record, shots, camera) } by {
    other_shots_are_ignored(record, shots, camera)
  }

  cameras
}
