// Why the wants that are gathered for a site are those of all of its attempts.
part of network

spec fn Network.are_wants(self, wants: [Want], site: Text, attempts: [Attempt]) -> Bool {
  every instant: Int {
    cars_at(wants, instant) == cars_among(@facts_at(site, attempts), instant)
  }
}

proof fn others_want_nothing(records: Network, tries: [Attempt], index: Int) {
  require 0 <= index < tries.size
  claim every site: Text {
    if site != tries[index].connector.site {
      identical(records.facts_at(site, tries[..index + 1]), records.facts_at(site, tries[..index]))
    }
  }
}

proof fn wants_are_added(
  records: Network,
  wants: [Want],
  added: [Want],
  tries: [Attempt],
  index: Int,
) {
  require 0 <= index < tries.size

  spec attempt = tries[index]
  spec site = attempt.connector.site

  require records.are_wants(wants, site, tries[..index])
  require every instant: Int {
    cars_at(added, instant) == cars_among([records.own_facts(attempt)], instant)
  }

  claim records.are_wants(wants + added, site, tries[..index + 1])

  spec earlier = records.facts_at(site, tries[..index])
  prove identical(
    records.facts_at(site, tries[..index + 1]),
    earlier + [records.own_facts(attempt)],
  )
  prove every instant: Int {
    cars_at(wants + added, instant) == cars_at(wants, instant) + cars_at(added, instant)
  }
}

pub proof fn one_more_car(attempts: [Attempt], records: Network, site: Text, instant: Int) {
  require attempts.size > 0

  spec last = records.own_facts(attempts[attempts.size - 1])
  claim identical(
    cars_among(records.facts_at(site, attempts), instant),
    cars_among(records.facts_at(site, attempts[..attempts.size - 1]), instant)
      + if last.attempt.connector.site == site and last.wanted(instant) > 0 {
        [last.car(instant)]
      } else {
        []
      },
  )
}
