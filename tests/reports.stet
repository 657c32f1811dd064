// Gets the report of a call that should be rejected. The scripts in test/ use these too.

import nestcheck { Report }

pub fn report_of(call: fn() fails Report) -> Report {
  call() catch report { return report }
  panic("the call should have been rejected")
}

// The first line that a report prints.
pub fn headline(report: Report) -> Text { "{report}".lines()[0] }

pub fn headline_of(call: fn() fails Report) -> Text { headline(report_of(call)) }
