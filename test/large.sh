#!/bin/sh
# Runs the built program, $PROGRAM, on far more photos than a desk gets from one match.
set -e

# Writes the report, which has to have findings.
review_photos() {
  code=0
  "$PROGRAM" match.json photos.csv > report || code=$?
  test "$code" = 1
}

expect_summary() { test "$(tail -n 1 report)" = "$1"; }
expect_lines() { test "$(grep -c "$2" report)" = "$1"; }

cat > match.json <<'END'
{
  "periods": [{ "start": "2026-05-09 15:00:00", "end": "2026-05-09 15:45:00" }],
  "home": {
    "name": "Harbour",
    "starters": [{ "number": 9, "name": "Marco Silvera" }],
    "substitutes": [{ "number": 14, "name": "Jonas Berg" }]
  },
  "away": { "name": "Northgate", "starters": [{ "number": 4, "name": "Tom Reed" }] },
  "events": [
    { "minute": "5", "team": "away", "type": "yellow", "player": 4 },
    { "minute": "15", "team": "home", "type": "goal", "player": 9 },
    { "minute": "25", "team": "home", "type": "substitution", "off": 9, "on": 14 }
  ]
}
END

# Each of 20 cameras is fast by a different number of hours, and takes 1,000 pictures.
awk 'BEGIN {
  print "id,camera,time,caption"
  split("4 14 24 40", minute, " ")
  split("Reed is booked|Silvera scores|Berg replaces Silvera|Silvera (9) tackles Reed", caption, "|")
  for (camera = 0; camera < 20; camera++) {
    for (frame = 0; frame < 1000; frame++) {
      kind = frame % 4 + 1
      printf "%d.jpg,C%d,2026-05-10 %02d:%02d:%02d,%s at Quay Road.\n",
        frame, camera, camera, minute[kind], frame % 59, caption[kind]
    }
  }
}' > photos.csv

review_photos
expect_summary "5,000 of 20,000 captions to correct."
expect_lines 5000 'suggest: Jonas Berg (14) of Harbour'

# Every picture is a sync frame. Camera A's are times, and each has a camera of its own linked to it.
awk 'BEGIN {
  print "id,camera,time,caption,sync"
  for (frame = 0; frame < 20000; frame++) {
    printf "%d.jpg,A,2026-05-09 16:40:%02d,,2026-05-09 15:40:%02d\n", frame, frame % 60, frame % 60
    printf "1.jpg,C%d,2026-05-09 15:40:%02d,Silvera shoots.,A/%d.jpg\n", frame, frame % 60, frame
  }
}' > photos.csv

review_photos
expect_summary "20,000 of 40,000 captions to correct."
grep -q 'is 1:00:00 fast, to within 10 s, going by 20,000 sync frames' report
expect_lines 20000 'is 0:00:00 fast, to within 15 s, going by 1 sync frame'

# Every caption has a wrong number. Its wearer, Silvera, has left by the time of half of them.
awk 'BEGIN {
  print "id,camera,time,caption,sync"
  print "clock.jpg,A,2026-05-09 14:30:00,,2026-05-09 14:30:00"
  for (frame = 0; frame < 20000; frame++) {
    printf "%d.jpg,A,2026-05-09 15:%d:%02d,Harbour%ss Reed (9) shoots.,\n",
      frame, frame % 2 ? 10 : 40, frame % 60, "\047"
  }
}' > photos.csv

review_photos
expect_lines 20000 'suggest: No. 4'
expect_lines 10000 'or: Marco Silvera (9) of Harbour'

# Every caption has an earlier goal, a past score and a result. Half give the win to the wrong team.
awk 'BEGIN {
  print "id,camera,time,caption,sync"
  print "clock.jpg,A,2026-05-09 14:30:00,,2026-05-09 14:30:00"
  for (frame = 0; frame < 20000; frame++) {
    printf "%d.jpg,A,2026-05-09 15:40:%02d,Berg cancels out a goal by Silvera. ", frame, frame % 60
    printf "The score stood at 0-0 before the break. %s went on to win 1-0.,\n",
      frame % 2 ? "Harbour" : "Northgate"
  }
}' > photos.csv

review_photos
expect_summary "10,000 of 20,001 captions to correct."
expect_lines 10000 'The final score was 1-0 (Harbour first), not 1-0 to Northgate'

# Every caption has an onlooker, and a result that's far from its verb. Half are out of date.
awk 'BEGIN {
  print "id,camera,time,caption,sync"
  print "clock.jpg,A,2026-05-09 14:30:00,,2026-05-09 14:30:00"
  for (frame = 0; frame < 20000; frame++) {
    printf "%d.jpg,A,2026-05-09 15:14:%02d,Reed reacts to the goal by Silvera that makes it 1-0. ",
      frame, frame % 60
    printf "Harbour %s.,\n", frame % 2 ? "beat ten-man Northgate 1-0" : "drew with Northgate 0-0"
  }
}' > photos.csv

review_photos
expect_summary "10,000 of 20,001 captions to correct."
expect_lines 10000 'The final score was 1-0 (Harbour first), not 0-0'
expect_lines 0 'impossible identification'
