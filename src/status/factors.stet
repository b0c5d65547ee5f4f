// The factors that a lawyer's test can name.
pub module

import json { Json }

// Each is worded so that its being true points to employment.
pub type Factor =
  | continuity
  | fixed_hours
  | financial_dependence
  | supervision
  | company_equipment
  | personal_service  // The freelancer can't send a substitute.

pub Factor is Json
