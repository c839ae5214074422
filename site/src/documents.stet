// Starting another exam, and moving one in or out as a file.
import browser
import json
import widgets/dialog
import widgets/toasts
import ./desk
import ./examples
import ./export { blueprint_csv }
import ./rules/exam { Exam, to_json }

// The largest exam takes about a tenth of this.
const max_file_size = 1_000_000

pub action start(exam: Exam) {
  skip if running

  await switch_to(exam)
}

pub action open_file(file: File) {
  skip if running

  text = if Files.size(file) <= max_file_size { await Files.read_text(file) } else { none }
  exam = json.try_decode<Exam>(text else "") else {
    toasts.show("That file isn't an exam that this page saved.", kind: :error)
    return
  }

  await switch_to(exam)
}

// Only one exam is kept, so this asks before it replaces one that has any work in it.
fn switch_to(exam: Exam) {
  is_untouched = [examples.biology(), examples.driving(), examples.blank(), exam].has(desk.exam)
  if not is_untouched {
    detail = "This page keeps one exam at a time. To keep this one too, save it as a file first."
    is_sure =
      await dialog.confirm("Replace {desk.exam.outline.name}?", detail: detail, accept: "Replace")
    if not is_sure { return }
  }

  desk.select(none)
  desk.replace_exam(exam)
}

pub fn save_file() {
  Files.download(File([to_json(desk.exam)], "{desk.exam.outline.name}.json"))
}

pub fn save_kept_text() {
  if desk.kept_text() is some(text) { Files.download(File([text], "Unreadable exam.json")) }
}

pub fn save_blueprint() {
  Files.download(File([blueprint_csv(desk.lines, desk.findings)], "{desk.exam.outline.name}.csv"))
}
