// Grades a site for a test, and gives the result in brief or in full.
import ./grading { Verdict, grade_racks }
import ./report
import ./site { Site }

pub fn grades(site: Site) -> List<Text?> { grade_racks(site).map(verdict => verdict.grade) }

pub fn report_on(site: Site) -> List<Text> { lines_of(grade_racks(site)) }

// The lines that the report has for these verdicts, without their indents.
pub fn lines_of(verdicts: [Verdict]) -> List<Text> {
  text = report.as_text(verdicts)
  lines = text.lines()
  lines[..lines.size - 1].map(line => Text(line.trim()))
}
