// Runs the real main on a simulated machine. The tests here are of its options, exit codes and
// refusals. Those in tests/reports use the same helpers to check what it finds.
import server/scenarios { CommandResult, run_command, write_file }
import ./tests/helpers/sample

with scenarios

// Runs the command with these arguments, beside the files match.json and photos.csv.
pub fn run_with(arguments: Str, photos: [u8], record: [u8] = sample.match_json) -> CommandResult {
  var result = CommandResult {}
  scenarios.run(main, autostart: false, () => {
    write_file("match.json", record)
    write_file("photos.csv", photos)
    result = run_command(arguments)
  })

  result
}

// Runs it on these rows of photos.
pub fn run_on(
  rows: Str,
  options: Str = "",
  header: Str = "id,camera,time,caption",
  record: [u8] = sample.match_json,
) -> CommandResult {
  run_with("match.json photos.csv{options}", "{header}\n{rows}", record)
}

pub fn run_synced(rows: Str, options: Str = "", record: [u8] = sample.match_json) -> CommandResult {
  run_on(rows, options, "id,camera,time,caption,sync", record)
}

// Enough pictures to fix camera A's clock.
pub const anchor_rows = """
  a,A,2026-05-09 15:12:00,Tom Reed is booked.
  b,A,2026-05-09 15:23:00,Marco Silvera scores.
  c,A,2026-05-09 15:34:00,Idris Kamara is booked.

  """

pub fn refused(message: Str) -> CommandResult {
  CommandResult { exit_code: 2, stderr: "captions: photos.csv: {message}\n" }
}

const example_photos: [u8] = embed "../examples/photos.csv"
const example_report: [u8] = embed "../examples/report.txt"

test "the example gives its report" {
  result = run_with("match.json photos.csv", example_photos)
  expect result.exit_code == 1 and result.stderr == ""
  expect result.stdout == example_report.utf8_lossy()
}

test "it exits with 0 when nothing is wrong" {
  expect run_on(each("", "a.jpg,A,,Silvera (9)")).exit_code == 0
}

const timed_rows = """
  4.jpg,A,2026-05-09 14:55:00,Fans sing
  1.jpg,A,2026-05-09 14:11:50,Reed is booked
  2.jpg,A,2026-05-09 14:22:50,Silvera scores
  3.jpg,A,2026-05-09 15:20:40,Berg replaces Silvera
  5.jpg,A,,Silvera shoots
  """

test "--all lists every picture with its time and event" {
  expect run_on(timed_rows, " --all").stdout == """
    Camera A, 5 pictures
      Its clock is 1:00:29 slow, to within 90 s, going by 3 events.

      5.jpg, time-based checks unavailable
        "Silvera shoots"

      1.jpg, taken at about 12': yellow card for Tom Reed (12')
        "Reed is booked"

      2.jpg, taken at about 23': goal by Marco Silvera (23')
        "Silvera scores"

      4.jpg, taken at half-time
        "Fans sing"

      3.jpg, taken at about 63': Jonas Berg on for Marco Silvera (63')
        "Berg replaces Silvera"

    0 of 5 captions to correct. Time-based checks were unavailable for 1.

    """
}

test "a caption can't control the terminal" {
  expect run_on("a.jpg,A,,\"Reed (9)\n\u{1b}[2J\"").stdout.contains("\"Reed (9) \u{fffd}[2J\"")
}

test "bad input is refused with its file's name" {
  photos = "id,camera,time,caption\n,A,,Reed"
  expect run_on(",A,,Reed")
    == CommandResult { exit_code: 2, stderr: "captions: photos.csv: line 2: the id is blank\n" }
  expect run_with("photos.csv photos.csv", photos).stderr.starts_with("captions: photos.csv: ")
  expect run_with("match.json x", photos)
    == CommandResult { exit_code: 2, stderr: "captions: \"x\": no such file or folder\n" }
  expect run_with("match.json", photos).exit_code == 2
}

test "a record that contradicts itself is refused" {
  goal = `{ "minute": "80", "team": "home", "type": "goal", "player": 9 }`
  record = sample.match_json.replace(sample.last_event, "{goal}, {sample.last_event}")
  rows = """
    s,Lee,2026-05-09 14:30:00,,2026-05-09 14:30:00
    p1,Lee,2026-05-09 15:29:50,Long shoots.,
    """

  expect run_synced(rows, record: record) == CommandResult {
    exit_code: 2,
    stderr: "captions: match.json: events[9]: Marco Silvera isn't on the field\n",
  }
}

test "two cameras may share an id, but one can't use it twice" {
  expect run_on("p1,Lee,,Long shoots.\np1,Osei,,Long shoots.\np1,Lee,,Mori shoots.")
    == refused("line 4: p1 is listed twice")
}
