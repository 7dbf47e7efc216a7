// Reads a prepared problem as a user would, through its names and its reports.

import scores/problems { Prepared, Report }
import ./model { numbers, subsets }
import ./optimizer { best_answers }

pub fn unfixed_names(prepared: Prepared) -> List<Text> {
  numbers(0, prepared.tables().switch_count).filter_map(switch => prepared.name_of(switch))
}

pub fn all_reports(prepared: Prepared) -> List<Report> {
  subsets(numbers(0, prepared.tables().switch_count)).map(answer => prepared.report(answer))
}

// The different reports that the best answers get.
pub fn best_reports(prepared: Prepared) -> List<Report> {
  var reports = List<Report>()
  for answer in best_answers(prepared.tables()).0 { reports.push_unique(prepared.report(answer)) }
  reports
}

pub fn unbroken(on: List<Text>, objective: Int) -> Report {
  Report { on, objective, total: objective, keeps_strict_rules: true, broken: [] }
}
