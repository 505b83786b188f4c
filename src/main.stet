// captions [--all] RECORD PHOTOS
import cli
import io
import system
import ./photos
import ./record_file
import ./report
import ./review

// Checks soccer photo captions against the match record.
data Options {
  record: cli.File,  // the match record, in JSON
  photos: cli.File,  // CSV with the columns id, camera, time, caption and perhaps sync
  all: Bool,         // list every picture and its event, even if nothing is wrong
}

Options is cli.Cli { record as "RECORD", photos as "PHOTOS" }

const exit_findings: u8 = 1
const exit_bad_input: u8 = 2
const exit_lost_output: u8 = 3

fn refuse(file: cli.File, message: Str) -> u8 {
  io.report(exit_bad_input, "captions: {system.unquoted_line("{file.text()}: {message}")}")
}

fn run(options: Options) -> u8 {
  record = record_file.parse(io.read(options.record.path())) catch record_file.BadRecord(e) {
    return refuse(options.record, e.message)
  }

  rows = io.read_text(options.photos.path())
  listed = photos.parse(rows, record.schedule) catch photos.BadPhotos(e) {
    return refuse(options.photos, e.message)
  }

  cameras = review.review(record, listed)
  output = report.text(record, cameras, options.all)
  io.with_stdout(add => add(output)) catch e {
    return io.report(exit_lost_output, "captions: the report is incomplete: {e}")
  }

  if cameras.all(camera => camera.flagged() == 0) { 0 } else { exit_findings }
}

fn main() -> u8 {
  options = cli.read<Options>("captions") catch e { return cli.report(e) }
  run(options) catch e { io.report(exit_bad_input, "captions: {e}") }
}
