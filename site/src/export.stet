// The blueprint as a spreadsheet.
import csv
import ./findings { Finding }
import ./rules/lines { Line, names_above }
import ./rules/mix { Difficulty }
import ./rules/paper { version_name }
import ./words { bound_text, figure }

// There's a row for each branch, and four columns for each version.
pub fn blueprint_csv(lines: [Line], findings: [Finding]) -> Text {
  var sheet = csv.Writer.for_people(',', [:words])
  sheet.write_row(headings(lines[0].versions().size))
  for line in lines {
    path = names_above(lines, line) + [line.branch.name]
    sheet.write_cell(if line.is_whole() { "Whole paper" } else { path.join(" > ") })
    for cell in [figure(line.percent()), figure(line.ideal())] { sheet.write_cell(cell) }
    guarantee = line.branch.guarantee
    for bound in [guarantee.least, guarantee.most] { sheet.write_cell(bound_text(bound)) }
    for mix in line.versions() {
      for count in [mix.total(), mix.easy, mix.medium, mix.hard] { sheet.write_cell("{count}") }
    }

    own = findings.filter(finding => finding.branch == line.id)
    sheet.write_cell(own.map(finding => "{finding.kind.label}. {finding.detail}").join(" "))
    sheet.end_row()
  }

  // Excel needs this mark to read the file as UTF-8.
  "\u{feff}{sheet.take_text()}"
}

fn headings(versions: Size) -> List<Text> {
  var names: List<Text> = ["Branch", "Percent of paper", "Ideal", "At least", "At most"]
  for version in 0..versions {
    names.push("{version_name(version)} total")
    for difficulty in Difficulty.all { names.push("{version_name(version)} {difficulty.name}") }
  }

  names + ["Flags"]
}
