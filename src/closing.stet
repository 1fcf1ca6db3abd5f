// Ends the attempts that were left open. One that never got its stop message seems to last until
// the export, but it was over by the time that its connector was used again.
import ./attempts { Attempt }

// Returns the attempts as they're judged, in the same order.
pub fn close(attempts: [Attempt]) -> List<Attempt> {
  claim identical(result, closed(attempts))
  claim every id: Text {
    result.count(attempt => attempt.id == id) == attempts.count(attempt => attempt.id == id)
  }

  claim every attempt in result {
    every other in attempts { not other.cuts_short(attempt) }
  }

  starts = starts_by_connector(attempts)
  var tries = List<Attempt>()
  for index, attempt in attempts {
    invariant tries.size == index
    invariant every i, tried in tries { identical(tried, as_closed(attempts[i], attempts)) }

    cut = cut_of(attempt, starts)
    prove cut == first_cut(attempt, attempts)
    tries.push(if cut is some(ended) { ended_at(attempt, ended) } else { attempt })
  }

  tries
}

pub spec fn closed(attempts: [Attempt]) -> [Attempt] {
  attempts.map(attempt => as_closed(attempt, attempts))
}

// It ends when the first attempt that cuts it short begins, and has no readings from then on.
pub spec fn as_closed(attempt: Attempt, attempts: [Attempt]) -> Attempt {
  ended = first_cut(attempt, attempts) else return attempt
  Attempt { ..attempt, ended, readings: attempt.readings.filter(reading => reading.at < ended) }
}

pub spec fn first_cut(attempt: Attempt, attempts: [Attempt]) -> Moment? {
  opaque

  claim if result is some(cut) {
    any other in attempts { other.cuts_short(attempt) and other.began == cut }
  }

  claim every other in attempts {
    if other.cuts_short(attempt) { result is some(cut) and cut <= other.began }
  }

  attempts.filter(other => other.cuts_short(attempt)).map(other => other.began).min()
}

fn connector_of(attempt: Attempt) -> (Str, Str) { (attempt.connector.site, attempt.connector.name) }

// When the attempts on each connector began, in order.
fn starts_by_connector(attempts: [Attempt]) -> Map<(Str, Str), List<Moment>> {
  claim every connector, moments in result {
    moments.is_sorted() and are_starts(moments, connector, attempts)
  }

  var starts = Map<(Str, Str), List<Moment>>()
  for index, attempt in attempts {
    invariant every connector, moments in starts {
      are_starts(moments, connector, attempts[..index])
    }

    invariant every i in 0..index { starts.has(connector_of(attempts[i])) }

    starts.get_or_insert(connector_of(attempt), []).push(attempt.began)
  }

  for _, edit moments in starts { moments.sort() }
  starts
}

spec fn are_starts(moments: [Moment], connector: (Str, Str), attempts: [Attempt]) -> Bool {
  (every attempt in attempts {
    if connector_of(attempt) == connector { moments.has(attempt.began) }
  })
    and every moment in moments {
      any attempt in attempts {
        connector_of(attempt) == connector and attempt.began == moment
      }
    }
}

// When the next attempt began on its connector, if it had been left open until after that.
fn cut_of(attempt: Attempt, starts: Map<(Str, Str), List<Moment>>) -> Moment? {
  proved require every _, moments in starts { moments.is_sorted() }

  if attempt.ending is not :unknown { return none }

  next = try first_after(attempt.began, starts[connector_of(attempt)])
  if next < attempt.ended { next } else { none }
}

fn first_after(moment: Moment, starts: [Moment]) -> Moment? {
  proved require starts.is_sorted()
  claim if result is some(next) { starts.has(next) and moment < next }
  claim every start in starts {
    if moment < start { result is some(next) and next <= start }
  }

  starts.get(starts.partition_point(start => start <= moment))
}

fn ended_at(attempt: Attempt, ended: Moment) -> Attempt {
  Attempt { ..attempt, ended, readings: attempt.readings.filter(reading => reading.at < ended) }
}
