// Names the budget that a charge is put down to, when its shares account for a fault.
import ./attempts { Connector }
import ./division { is_under }
import ./facts { holder_of }
import ./faults { Holder }
import ./speed
import ./supply { Supply }
import ./timeline { Stretch, over_time }
import ./units { Energy, Percent, Power }

// The budget whose felt shares cost the car the most energy. A tie goes to the grid's, and then to
// the first by name. Returns none if the car felt no share.
pub fn costliest(
  charging: [Stretch],
  connector: Connector,
  supply: Supply,
  min_speed: Percent,
) -> Holder? {
  proved require are_held_down(charging, connector.rated_kw)
  claim every other: Holder {
    others = cost_of(other, charging, connector, supply, min_speed)
    if result is some(holder) {
      cost = cost_of(holder, charging, connector, supply, min_speed)
      wins_tie = if holder.party == other.party {
        holder.name <= other.name
      } else {
        holder.party is :grid
      }

      cost > 0 and (cost > others or (cost == others and wins_tie))
    } else {
      others == 0
    }
  }

  found = costs(charging, connector, supply, min_speed)
  found.entry_list().min_by(held => (-held.value, held.key.party is :site, held.key.name[..]))?.key
}

// A held share is below the car's other limits.
pub spec fn are_held_down(charging: [Stretch], rated: Power) -> Bool {
  every stretch in charging {
    if stretch.length > 0s and stretch.held_share is some(share) {
      share < speed.all_allow(stretch, rated)
    }
  }
}

fn costs(
  charging: [Stretch],
  connector: Connector,
  supply: Supply,
  min_speed: Percent,
) -> Map<Holder, Energy> {
  proved require are_held_down(charging, connector.rated_kw)
  claim every _, cost in result { cost > 0 }
  claim every holder: Holder {
    (result.get(holder) else 0) == cost_of(holder, charging, connector, supply, min_speed)
  }

  felt = speed.felt(:share, charging, connector.rated_kw, min_speed)
  var found = Map<Holder, Energy>()
  for index, stretch in charging {
    invariant every _, cost in found { cost > 0 }
    invariant every holder: Holder {
      (found.get(holder) else 0) == over_time(
        charging[..index],
        seen => withheld_by(holder, seen, charging, connector, supply, min_speed),
      )
    }

    share = stretch.held_share else continue
    if stretch.length == 0s or not felt.has(stretch.held_since) { continue }

    cost = units.energy(speed.all_allow(stretch, connector.rated_kw) - share, stretch.length)
    add_cost(edit found, holders_of(stretch, connector.name, supply), cost)
  }

  found
}

// Budgets that hold a share together each count its cost in full.
fn add_cost(edit found: Map<Holder, Energy>, holders: Set<Holder>, cost: Energy) {
  claim every holder: Holder {
    found.get(holder)
      == if holders.has(holder) {
        ((old found).get(holder) else 0) + cost
      } else {
        (old found).get(holder)
      }
  }

  for holder in holders { found.get_or_insert(holder, 0) += cost }
}

pub spec fn cost_of(
  holder: Holder,
  charging: [Stretch],
  connector: Connector,
  supply: Supply,
  min_speed: Percent,
) -> Int {
  over_time(
    charging,
    stretch => withheld_by(holder, stretch, charging, connector, supply, min_speed),
  )
}

// The watts that the budget keeps from the car, if it holds a felt share in the stretch.
pub spec fn withheld_by(
  holder: Holder,
  stretch: Stretch,
  charging: [Stretch],
  connector: Connector,
  supply: Supply,
  min_speed: Percent,
) -> Int {
  share = stretch.held_share else return 0
  is_felt = speed.is_share_felt(stretch.held_since, charging, connector.rated_kw, min_speed)
  if is_felt and holds(holder, stretch, connector.name, supply) {
    speed.all_allow(stretch, connector.rated_kw).units - share.units
  } else {
    0
  }
}

pub spec fn holds(holder: Holder, stretch: Stretch, connector: Str, supply: Supply) -> Bool {
  any ceiling in supply.ceilings_in_force(stretch.from.micros()) {
    holder_of(ceiling.row) == holder
      and is_under(connector, ceiling.row)
      and stretch.held_share == ceiling.kw
  }
}

// A budget is listed once, however many of its rows hold the share.
fn holders_of(stretch: Stretch, connector: Str, supply: Supply) -> Set<Holder> {
  claim every holder: Holder {
    result.has(holder) == holds(holder, stretch, connector, supply)
  }

  holding = supply.ceilings_at(stretch.from)
    .filter(ceiling => stretch.held_share == ceiling.kw and ceiling.row.is_over(connector))
  Set.of(holding.map(ceiling => Holder { name: ceiling.row.name, party: ceiling.row.party }))
}
