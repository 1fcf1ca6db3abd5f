// Names the budget that a charge is put down to, when its shares account for a fault.
import ./attempts { Connector }
import ./division { is_under }
import ./facts { holder_of }
import ./faults { Holder }
import ./speed
import ./supply { Supply }
import ./timeline { Stretch, over_time }
import ./units { Percent }

// The budget that held the car's felt shares for longest. A tie goes to the grid's, and then to the
// first by name. Returns none if the car felt no share.
pub fn longest(
  charging: [Stretch],
  connector: Connector,
  supply: Supply,
  min_speed: Percent,
) -> Holder? {
  claim every other: Holder {
    others = time_held(other, charging, connector, supply, min_speed)
    if result is some(holder) {
      time = time_held(holder, charging, connector, supply, min_speed)
      wins_tie = if holder.party == other.party {
        holder.name <= other.name
      } else {
        holder.party is :grid
      }

      time > 0 and (time > others or (time == others and wins_tie))
    } else {
      others == 0
    }
  }

  micros = times_held(charging, connector, supply, min_speed)
  micros.entry_list().min_by(held => (-held.value, held.key.party is :site, held.key.name[..]))?.key
}

// In microseconds.
fn times_held(
  charging: [Stretch],
  connector: Connector,
  supply: Supply,
  min_speed: Percent,
) -> Map<Holder, Int> {
  claim every _, time in result { time > 0 }
  claim every holder: Holder {
    (result.get(holder) else 0) == time_held(holder, charging, connector, supply, min_speed)
  }

  felt = speed.felt_shares(charging, connector.rated_kw, min_speed)
  var micros = Map<Holder, Int>()
  for index, stretch in charging {
    invariant every _, time in micros { time > 0 }
    invariant every holder: Holder {
      (micros.get(holder) else 0) == over_time(
        charging[..index],
        seen => held_in(seen, holder, charging, connector, supply, min_speed),
      )
    }

    if stretch.length == 0s or not felt.has(stretch.held_since) { continue }
    add_time(edit micros, holders_of(stretch, connector.name, supply), stretch.length.micros())
  }

  micros
}

fn add_time(edit micros: Map<Holder, Int>, holders: Set<Holder>, time: Int) {
  claim every holder: Holder {
    micros.get(holder)
      == if holders.has(holder) {
        ((old micros).get(holder) else 0) + time
      } else {
        (old micros).get(holder)
      }
  }

  for holder in holders { micros.get_or_insert(holder, 0) += time }
}

pub spec fn time_held(
  holder: Holder,
  charging: [Stretch],
  connector: Connector,
  supply: Supply,
  min_speed: Percent,
) -> Int {
  over_time(charging, stretch => held_in(stretch, holder, charging, connector, supply, min_speed))
}

// This is 1 if the budget holds a felt share in the stretch, and otherwise 0.
pub spec fn held_in(
  stretch: Stretch,
  holder: Holder,
  charging: [Stretch],
  connector: Connector,
  supply: Supply,
  min_speed: Percent,
) -> Int {
  is_felt = speed.is_share_felt(stretch.held_since, charging, connector.rated_kw, min_speed)
  if is_felt and holds(holder, stretch, connector.name, supply) { 1 } else { 0 }
}

pub spec fn holds(holder: Holder, stretch: Stretch, connector: Str, supply: Supply) -> Bool {
  any ceiling in supply.ceilings_in_force(stretch.from.micros()) {
    holder_of(ceiling.row) == holder
      and is_under(connector, ceiling.row)
      and stretch.held_share == ceiling.kw
  }
}

// A budget is listed once, however many of its rows hold the share.
fn holders_of(stretch: Stretch, connector: Str, supply: Supply) -> Set<Holder> {
  claim every holder: Holder {
    result.has(holder) == holds(holder, stretch, connector, supply)
  }

  holding = supply.ceilings_at(stretch.from)
    .filter(ceiling => stretch.held_share == ceiling.kw and ceiling.row.is_over(connector))
  Set.of(holding.map(ceiling => Holder { name: ceiling.row.name, party: ceiling.row.party }))
}
