// What the running tally of connectors holds.
part of sites

spec fn is_keyed(by_name: Map<Text, ConnectorLosses>) -> Bool {
  every name, losses in by_name { losses.connector == name and losses.lost_visits > 0 }
}

spec fn lost_on(by_name: Map<Text, ConnectorLosses>, name: Text) -> Int {
  by_name.get(name)?.lost_visits else 0
}

spec fn names_cause(by_name: Map<Text, ConnectorLosses>, name: Text, cause: Cause) -> Bool {
  by_name.get(name) is some(losses) and losses.causes.has(cause)
}
