import ./samples { at, charge, dud, plug }

fn ids(visits: [List<Attempt>]) -> Text {
  visits.map(visit => visit.map(attempt => attempt.id).join("+")).join(" ")
}

fn joined(attempts: [Attempt]) -> Text { ids(join(attempts, Criteria {})) }
fn Attempt.by(self, card: Text?, car: Text? = none) -> Attempt { Attempt { ..self, card, car } }

test "three plugs and then a working one are one visit" {
  expect joined([charge("d", 9m, "4"), dud("a", 0m, "1"), dud("c", 6m, "3"), dud("b", 3m, "2")])
    == "a+b+c+d"
}

test "no attempts make no visits" { expect join([], Criteria {}).is_empty() }

test "the window runs from the end of an attempt, and includes its last moment" {
  expect joined([charge("a"), dud("b", 45m)]) == "a+b"
  expect joined([charge("a"), dud("b", 45m + 1us)]) == "a b"
}

test "a short try during a long one doesn't close the window early" {
  expect joined([charge("a"), dud("b", 1m, "2"), dud("c", 40m)]) == "a+b+c"
}

test "other drivers and other sites are other visits" {
  expect joined([dud("a"), dud("b", 1m).by("bram")]) == "a b"
  expect joined([dud("a"), Attempt { ..dud("b", 1m), connector: plug("1", "Breda") }]) == "a b"
  expect joined([dud("a").by("x"), dud("b", 1m).by(none, "x")]) == "a b"
}

test "a later try ties a card to a car" {
  expect joined([dud("a").by("x"), dud("b", 2m).by("y", "car"), dud("c", 4m).by("x", "car")])
    == "a+b+c"
}

test "a try with no car joins each car on its card that's within the window, before it or after" {
  vans = [
    dud("gone").by("fleet", "w"),
    charge("a", 1m).by("fleet", "x"),
    dud("b", 20m).by("fleet", "y"),
    dud("d", 40m).by("fleet", "z"),
  ]
  expect joined(vans) == "gone a b d"
  expect joined(vans + [dud("c", 30m).by("fleet")]) == "gone a+b+c+d"
}

test "an anonymous try joins only a quick retry on its connector" {
  expect joined([dud("a").by(none), dud("b", 3m).by(none), charge("c", 5m)]) == "a+b+c"
  expect joined([dud("a"), dud("b", 2m).by(none)]) == "a+b"
  expect joined([dud("a").by(none), dud("b", 3m + 1s).by(none)]) == "a b"
  expect joined([dud("a").by(none), dud("b", 2m, "2").by(none)]) == "a b"
  expect joined([charge("a").by(none), dud("b", 31m).by(none)]) == "a b"
}

// Anna fails, two anonymous tries fail, and then someone charges, long after Anna's retry window.
fn after_anna(card: Text?, car: Text?, annas_car: Text? = none) -> Text {
  attempts = [
    dud("a").by("anna", annas_car),
    dud("b", 2m).by(none),
    dud("c", 4m).by(none),
    charge("d", 6m).by(card, car),
  ]
  ids(join(attempts, Criteria { retry_window: 1m }))
}

test "anonymous tries stay with the driver before them, and don't bring in another" {
  expect after_anna("bram", none) == "a+b+c d"
  expect after_anna(each("anna", "bram"), "van", annas_car: "car") == "a+b+c d"
  expect after_anna(none, each("car", "anna")) == "a+b+c d"
}

test "anonymous tries lead on to a try with the same car, or the same card and no other car" {
  expect after_anna("anna", each(none, "car"), annas_car: "car") == "a+b+c+d"
  expect after_anna("anna", "van") == "a+b+c+d"
  expect after_anna(each(none, "bram"), "car", annas_car: "car") == "a+b+c+d"
}

test "anonymous tries that are joined to no driver before them join the one after" {
  late = [dud("a"), dud("b", 2m).by(none), dud("c", 6m).by(none), charge("d", 8m).by("bram")]
  expect joined(late) == "a+b c+d"

  elsewhere = [dud("a", 0m, "2"), dud("b", 2m).by(none), charge("c", 4m).by("bram")]
  expect joined(elsewhere) == "a b+c"
}

test "each driver in a queue keeps the anonymous try after their own" {
  expect joined([
    dud("a"),
    dud("b", 2m).by(none),
    dud("c", 4m).by("bram"),
    dud("d", 6m).by(none),
    charge("e", 8m).by("cees"),
  ]) == "a+b c+d e"
}

// There are few choices of each thing, so that generated attempts are often related.
type Name = x | y
type Minute = Int where 0 <= it <= 40

data Sketch {
  site: Name,
  connector: Name,
  card: Name?,
  car: Name?,
  from: Minute,
  length: Minute,
  works: Bool,
}

fn Sketch.attempt(self, id: Str, after: Duration = 0s) -> Attempt {
  Attempt {
    ..charge(id, after + @from * 1m, kw: if @works { 100 } else { 0 }),
    connector: plug(@connector.name, @site.name),
    ended: at(after + (@from + @length) * 1m),
    card: @card?.name,
    car: @car?.name,
  }
}

fn model_is_named(a: Attempt) -> Bool { (a.card else a.car) is not none }

fn model_is_same_driver(a: Attempt, b: Attempt) -> Bool {
  if a.car is not none and b.car is not none { return a.car == b.car }
  a.card is not none and a.card == b.card
}

fn model_is_quick(a: Attempt, b: Attempt) -> Bool {
  got_nothing = a.readings[0].kw == 0 or a.began == a.ended
  got_nothing and b.began <= a.ended + 2m
}

fn model_relates(ordered: [Attempt], i: Int, j: Int) -> Bool {
  a = ordered[i]
  b = ordered[j]
  if a.connector.site == b.connector.site and model_is_same_driver(a, b) {
    return b.began <= a.ended + 15m
  }

  is_next = a.connector == b.connector and ordered[i + 1..j].all(c => c.connector != a.connector)
  if not (is_next and model_is_quick(a, b)) { return false }
  if not model_is_named(b) { return true }
  if model_is_named(a) { return false }

  // The last named try on the connector, and the anonymous ones since.
  earlier = ordered[..j].filter(c => c.connector == b.connector)
  row = earlier[(earlier.find_last_where(model_is_named) else return true)..]
  is_joined = every k in 1..row.size { model_is_quick(row[k - 1], row[k]) }
  not is_joined or model_is_same_driver(row[0], b)
}

// Compares every pair of attempts.
fn model_join(attempts: [Attempt]) -> List<List<Attempt>> {
  ordered = attempts.sorted_by(a => a.id).sorted_by(a => a.ended).sorted_by(a => a.began)
  var labels = List.filled_by(ordered.size, i => i)
  for j in 0..ordered.size {
    for i in 0..j {
      if not model_relates(ordered, i, j) { continue }
      labels = labels.map(label => if label == labels[j] { labels[i] } else { label })
    }
  }

  by_label = List.filled_by(ordered.size, i => i).group_by(i => labels[i])
  by_label.values().map(indexes => indexes.map(i => ordered[i]))
}

test "joining agrees with a plain model, in either order of the input" (sketches: List<Sketch>) {
  attempts = List.filled_by(sketches.size, i => sketches[i].attempt("{i}"))
  expect joined(attempts) == ids(model_join(attempts))
  expect joined(attempts.reversed()) == joined(attempts)
}

// Tries on one connector, a minute apart, all of which fail. Few drawn sketches come so close.
fn queue(names: [(Name?, Name?)]) -> List<Attempt> {
  List.filled_by(names.size, i => dud("{i}", i * 2m).by(names[i].0?.name, names[i].1?.name))
}

test "anonymous tries in a queue don't change which named tries are together" (
  names: List<(Name?, Name?)>,
) {
  criteria = Criteria { retry_window: 10_000h }
  named = queue(names).filter(attempt => not attempt.is_anonymous())
  visits = join(queue(names), criteria).map(visit => visit.filter(attempt => named.has(attempt)))
  expect ids(visits) == ids(join(named, criteria))
}

// These are all on one connector, and short and close, so that anonymous tries come in rows.
type Brief = Int where 0 <= it <= 3

test "joining agrees with a plain model at a busy connector" (
  tries: List<((Name?, Name?)?, Brief, Brief, Bool)>,
) {
  var attempts = List<Attempt>(), now = 0s
  for index, (names, gap, length, works) in tries {
    now += gap * 1m
    (card, car) = names else (none, none)
    sketch = Sketch { site: :x, connector: :x, card, car, from: 0, length, works }
    attempts.push(sketch.attempt("{index}", after: now))
    now += length * 1m
  }

  expect joined(attempts) == ids(model_join(attempts))
}
