import ./rules/calendar { Month }

// A phone call to a facility about one month. The rules never see it, but only the report that it
// brought in.
pub data Call { facility_id: Int, month: Month }
