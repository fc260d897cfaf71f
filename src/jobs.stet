// What the archives' tasks share: the job, what's been found, and the ways that a task can end.
import ./counts { Count }
import ./criteria { Criteria }
import ./search { Search }

// `max_attempts` is for each page, and `max_idle_pages` is for those that come in a row.
pub data Job {
  query: Text,
  criteria: Criteria,
  wanted: Count,
  max_attempts: Count,
  allows_last_try: Bool,
  max_idle_pages: Count,
}

// Why an archive's task ended. It may be canceled because it's no longer needed.
pub type Ending = not_needed | gave_up(reason: Text) | canceled

pub fn out_of_attempts(reason: Str, attempts: Int) -> Ending {
  claim result is :gave_up(_)

  :gave_up("{reason}, after {attempts.with_noun("attempt", "attempts")}")
}

pub shared port Findings = Search { add_page, could_improve, snapshot }
