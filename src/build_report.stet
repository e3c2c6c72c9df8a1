// Words what a build has done, for standard output.
import ./build { Built }
import ./workers { BuiltFile }

pub fn write(built: Built) -> Text {
  saved = built.saved
  var report = describe_files(saved.files, built.latest_run)
  if saved.moved > 0 { report.add("moved: {saved.moved} to a later date\n") }
  if saved.repeats > 0 {
    report.add("skipped: {saved.repeats} already sent or listed twice\n")
  }

  if not saved.held.is_empty() { report.add("held: {saved.held.size} in {built.held_path}\n") }
  for id in saved.overdue { report.add("overdue: {id}\n") }
  report
}

// Names the latest run even if it isn't this one, as the report of a stopped run was never seen.
fn describe_files(files: [BuiltFile], latest_run: Path?) -> Text {
  folder = latest_run else return "no new files\n"
  if files.is_empty() { return "no new files, and the latest are in {folder}\n" }
  files
    .map(file => {
      counts = "{file.firsts} first, {file.count - file.firsts} recurring"
      "{folder}/{file.name}: {counts}, {file.control_total_cents} cents\n"
    })
    .join("")
}
