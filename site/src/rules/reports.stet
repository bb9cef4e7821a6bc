// What the rules are given: the reports that were due, and what came of each.
import ./calendar { Month }
import ./figures { Arrival, Visits }
import ./places { Facility }

pub data Report { visits: Visits, arrival: Arrival }

// There's one for every facility in every month, whether or not its report came.
pub data DueReport { facility: Facility, month: Month, report: Report? }

// Which way a report is out, when it's far from its facility's usual volume.
pub type Side = low | high
