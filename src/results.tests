// Grades a site for a test, and gives the result in brief or in full.
import ./grading { grade_racks }
import ./report
import ./site { Site }

pub fn grades(site: Site) -> List<Text?> { grade_racks(site).map(verdict => verdict.grade) }

// The lines that the report has for the racks, without their indents.
pub fn report_on(site: Site) -> List<Text> {
  text = report.as_text(grade_racks(site))
  lines = text.lines()
  lines[..lines.size - 1].map(line => Text(line.trim()))
}
