// Leaving out a battery level that only repeats the last one changes nothing. Nothing calls this:
// `stet prove` proves it of the two calls that the command makes.
part proofs/repeats

import ./assessment { Assessment }
import ./attempts { Attempt, Reading }
import ./blame
import ./criteria { Criteria }
import ./facts { Facts }
import ./faults { Cause, ErrorCode, Problem }
import ./network { Network }
import ./units { Percent }

// `sparse` is `full`, but some readings may leave out a level that repeats the last one reported.
pub spec fn omits_repeats(sparse: Attempt, full: Attempt) -> Bool {
  (sparse.id, sparse.connector, sparse.began, sparse.ended, sparse.ending)
      == (full.id, full.connector, full.began, full.ended, full.ending)
    and (sparse.card, sparse.car, sparse.model, sparse.error_codes)
      == (full.card, full.car, full.model, full.error_codes)
    and readings_omit_repeats(sparse.readings, full.readings)
}

spec fn readings_omit_repeats(sparse: [Reading], full: [Reading]) -> Bool {
  sparse.size == full.size and every i, reading in full {
    sparse[i] == reading
      or (sparse[i] == Reading { ..reading, battery_percent: none }
        and reading.battery_percent == last_level(full[..i]))
  }
}

spec fn last_level(readings: [Reading]) -> Percent? {
  readings.last_where(reading => reading.battery_percent is not none)?.battery_percent
}

// An attempt has the same faults, with the same causes.
pub proof fn repeats_change_no_fault(
  sparse: Attempt,
  full: Attempt,
  x: Assessment,
  y: Assessment,
  records: Network,
  criteria: Criteria,
) {
  require omits_repeats(sparse, full)
  require x.follows(records.facts(sparse), records.error_codes, criteria)
  require y.follows(records.facts(full), records.error_codes, criteria)
  claim x.faults == y.faults and x.is_car_limited == y.is_car_limited

  same_faults(x, y, records.facts(sparse), records.facts(full), records.error_codes, criteria)
}
