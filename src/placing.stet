// Places one camera's pictures in the match.
import ./caption { Caption }
import ./clock { Estimate, Evidence }
import ./photos { Photo }
import ./record { Record }
import ./timeline { Span }

pub data Shot { photo: Photo, caption: Caption }

// `time` is the best guess at when a picture was taken, and `window` is all that it could be.
pub data Placement { time: Int, window: Span }

// The windows of the events that a caption identifies. Those in one minute, such as a double
// substitution, are one event to the clock.
fn identified_windows(record: Record, caption: Caption) -> List<Span> {
  var windows =
    record.events.filter(event => caption.identifies(event)).map(event => event.window())
  windows.dedup()
  windows
}

pub fn gather_evidence(record: Record, shots: [Shot]) -> List<Evidence> {
  var by_event = Map<Span, Evidence>()
  for shot in shots {
    time = shot.photo.time else continue
    windows = identified_windows(record, shot.caption)

    // One picture mustn't give an offset the votes of two events that are close together.
    if any at in 1..windows.size { windows[at - 1].overlaps(windows[at]) } { continue }
    for window in windows {
      edit evidence = by_event.get_or_insert(window, Evidence { spans: [] })
      evidence.spans.push_unique(Span { first: time - window.last, last: time - window.first })
    }
  }

  by_event.values()
}

pub fn place(estimate: Estimate, photo: Photo) -> Placement? {
  :fixed(fix) = estimate else return none
  time = try photo.time
  Placement { time: fix.time_of(time), window: fix.window_of(time) }
}
