import ./photos { Photo, Sync }
import ./review
import ./tests/helpers/sample { anchors, during, photo }
import ./tests/helpers/trial { clock_of }

// A sync frame from this minute, which has camera A's clock this many seconds fast.
fn synced(minute: Str, offset: Int) -> Photo {
  Photo { ..photo(minute, ""), sync: :time(during(minute) + 3600 - offset) }
}

fn fixed(offset: Int, first: Int, last: Int, frames: Int) -> Estimate {
  :fixed(Fix { offset, range: Span { first, last }, basis: :sync_frames(frames) })
}

test "the margin is what all the sync frames allow, and the offset is its faster middle" {
  expect clock_of([synced("5", 0)]) == fixed(0, -10, 10, 1)
  expect clock_of([synced("5", 100), synced("6", 101)]) == fixed(101, 91, 110, 2)
  expect clock_of([synced("5", -100), synced("6", -101)]) == fixed(-100, -110, -91, 2)
  expect clock_of([synced("5", 0), synced("6", 20)]) == fixed(10, 10, 10, 2)
}

test "a sync frame sets the margin even if the captions could have" {
  minute = Span { first: during("5") - 30, last: during("5") + 29 }
  expect clock_of(anchors() + [synced("5", 3600)]) == fixed(3600, 3590, 3610, 1)
  expect clock_of(anchors() + [Photo { ..photo("5", ""), sync: :minute(minute) }])
    == fixed(3571, 3481, 3660, 1)
}

test "the first sync frame to disagree is named, after the first that it disagrees with" {
  expect clock_of([synced("5", 0), synced("6", 21)]) == :frames_disagree("5", "6")

  // In the order taken, 4 agrees with 1, and its clash with 3 is wider than that with 2.
  frames = [synced("5", 900), synced("4", -15), synced("3", 10), synced("2", 6), synced("1", 0)]
  expect clock_of(frames) == :frames_disagree("2", "4")
}

test "sync frames from one second are taken in the file's order" {
  frames = [Photo { ..synced("5", 0), id: "b" }, Photo { ..synced("5", 50), id: "a" }]
  expect clock_of(frames) == :frames_disagree("b", "a")
}

test "events don't fix a clock whose sync frames disagree" {
  expect clock_of(anchors() + [synced("5", 3600), synced("6", 0)]) == :frames_disagree("5", "6")
}

test "two more events than the sync frames allow contradict them, and one more doesn't" {
  wrong = synced("5", 0)
  expect clock_of(anchors()[..1] + [wrong]) == fixed(0, -10, 10, 1)
  expect clock_of(anchors()[..2] + [wrong]) == :frames_contradicted(2)

  // The sync frame's own caption counts too. It has Okafor's goal, if the clock is right.
  backed = Photo {
    ..wrong,
    time: during("58"),
    caption: "Okafor scores",
    sync: :time(during("58")),
  }

  expect clock_of(anchors()[..2] + [backed]) == fixed(0, -10, 10, 1)
  expect clock_of(anchors() + [backed]) == :frames_contradicted(3)
}

test "events agree with sync frames if they fit any offset in the margin" {
  // The anchors allow offsets from 3481 to 3660.
  expect clock_of(anchors() + [synced("5", each(3471, 3670))]) is :fixed(_)
  expect clock_of(anchors() + [synced("5", each(3470, 3671))]) == :frames_contradicted(3)
}

test "a burst of frames, or pictures from after events, are one event against a sync frame" {
  pictures = each<List<Photo>>(
    [photo("23", "Silvera scores"), photo("24", "Silvera scores")],
    [
      photo("18", "Reed reacts after being booked"),
      photo("40", "Kamara reacts after being booked"),
      photo("69", "Silvera smiles after being substituted"),
    ],
  )

  expect clock_of(pictures + [synced("5", 0)]) == fixed(0, -10, 10, 1)
}

// Camera B's picture of the same moment as camera A's from this minute. Its clock is right.
fn linked(minute: Str) -> Photo {
  sync: Sync = :link("A", during(minute) + 3600)
  Photo { id: minute, camera: "B", time: during(minute), caption: "", sync }
}

test "a link allows the other camera's whole margin, and five seconds more" {
  expect clock_of([linked("5"), synced("5", 3600)]) == fixed(0, -15, 15, 1)
  expect clock_of([linked("12"), linked("34")] + anchors()) == fixed(-29, -124, 65, 2)
}

test "a link doesn't help the camera that it names" {
  known = Photo { ..linked("6"), sync: :time(during("6")) }
  expect clock_of([photo("5", ""), linked("5"), known]) == :too_few_events(0)
}

test "links to an unfixed clock are listed in the order taken, and the captions decide" {
  links = [linked("6"), linked("5")]
  own = anchors().map(anchor => Photo { ..anchor, camera: "B" })
  camera = review.review(sample.record(), links + own + [photo("5", ""), photo("6", "")])[0]
  expect camera.clock is :fixed(fix) and fix.basis == :events(3)
  expect camera.unused_links
    == [UnusedLink { id: "5", camera: "A" }, UnusedLink { id: "6", camera: "A" }]
}
