// Reviews every photo against the record, one camera at a time.
import ./caption { Caption }
import ./clock { Estimate }
import ./findings { Finding }
import ./identity
import ./names { Directory }
import ./pairing
import ./photos { Photo }
import ./placing { Placement, Shot }
import ./record { Event, Record }
import ./scores
import ./timeline { Span }

// With no placement, time-based checks were unavailable.
pub data Picture { photo: Photo, placement: Placement?, event: Event?, findings: List<Finding> }

// The pictures are in the order that they were taken, after any that have no time.
pub data Camera { name: Text, clock: Estimate, pictures: List<Picture> }

pub fn Camera.flagged(self) -> Int { @pictures.count(picture => not picture.findings.is_empty()) }

fn check(record: Record, caption: Caption, window: Span?) -> List<Finding> {
  proved require if window is some(taken) { taken.first <= taken.last }

  caption.mentions.flat_map(mention => identity.check(record, caption, mention, window))
    + caption.scores.filter_map(stated => scores.check(record, caption, stated, window))
}

// Every picture with a time is placed, and paired, by the camera's one offset. If the clock isn't
// fixed, none is.
spec fn shares_one_offset(camera: Camera) -> Bool {
  every picture in camera.pictures {
    if camera.clock is :fixed(fix) and picture.photo.time is some(time) {
      picture.placement is some(placed)
        and placed.time == time - fix.offset
        and placed.window.first == time - fix.range.last
        and placed.window.last == time - fix.range.first
        and if picture.event is some(event) { pairing.is_seen_at(event, placed.time) }
    } else {
      picture.placement is none and picture.event is none
    }
  }
}

// Pictures are listed by camera time, and a later one is never paired with an earlier minute.
spec fn keeps_order(camera: Camera) -> Bool {
  every at, later in camera.pictures {
    every earlier in camera.pictures[..at] {
      (if earlier.photo.time is some(a) and later.photo.time is some(b) { a <= b })
        and if earlier.event is some(a) and later.event is some(b) { a.span.first <= b.span.first }
    }
  }
}

fn review_camera(record: Record, name: Str, take shots: List<Shot>) -> Camera {
  claim result.pictures.size == (old shots).size
  claim shares_one_offset(result) and keeps_order(result)

  shots.sort_by_int(shot => shot.photo.time else Int.min_value())
  estimate = clock.estimate(placing.gather_evidence(record, shots))
  pairs = if estimate is :fixed(fix) {
    pairing.pair(record, shots, fix)
  } else {
    List<Event?>.filled(shots.size, none)
  }

  var pictures = List<Picture>()
  for at, shot in shots {
    placement = placing.place(estimate, shot.photo)
    findings = check(record, shot.caption, placement?.window)
    pictures.push(Picture { photo: shot.photo, placement, event: pairs[at], findings })
  }

  Camera { name, clock: estimate, pictures }
}

pub fn review(record: Record, photos: [Photo]) -> List<Camera> {
  claim every camera in result { shares_one_offset(camera) and keeps_order(camera) }

  directory = Directory(record)
  shots = photos.map(photo => Shot { photo, caption: Caption.read(directory, photo.caption) })
  shots.group_by(shot => shot.photo.camera).map((name, own) => review_camera(record, name, own))
}
