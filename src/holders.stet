// Names the budget that a charge is put down to, when its shares account for a fault.
import ./attempts { Connector }
import ./faults { Holder }
import ./speed
import ./supply { Supply }
import ./timeline { Stretch }
import ./units { Percent }

// The budget that held the car's felt shares for longest. A tie goes to the grid's, and then to the
// first by name. Returns none if the car felt no share.
pub fn longest(
  charging: [Stretch],
  connector: Connector,
  supply: Supply,
  min_speed: Percent,
) -> Holder? {
  felt = speed.felt_shares(charging, connector.rated_kw, min_speed)
  var micros = Map<Holder, Int>()
  for stretch in charging {
    if stretch.length == 0s or not felt.has(stretch.held_since) { continue }
    for holder in holders_of(stretch, connector.name, supply) {
      micros.get_or_insert(holder, 0) += stretch.length.micros()
    }
  }

  micros.entry_list().min_by(held => (-held.value, held.key.party is :site, held.key.name[..]))?.key
}

// A budget is listed once, however many of its rows hold the share.
fn holders_of(stretch: Stretch, connector: Str, supply: Supply) -> Set<Holder> {
  holding = supply.ceilings_at(stretch.from)
    .filter(ceiling => stretch.held_share == ceiling.kw and ceiling.row.is_over(connector))
  Set.of(holding.map(ceiling => Holder { name: ceiling.row.name, party: ceiling.row.party }))
}
