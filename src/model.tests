// A slow, plain model of the whole engine, from SPEC.md, README.md and NOTES.md. It shares no type
// and no code with the program, so that one slip can't change both.

// A write of none is a delete. A scan has its stamp as it's written.
pub data Request {
  name: Text,
  priority: Int = 0,
  reads: Map<Text, Int> = Map(),
  scans: Map<Text, Text> = Map(),
  writes: Map<Text, Text?> = Map(),
}

// It keeps no records and no counts, but works them out from what each batch did.
pub type Model { pub readonly open: List<Request> = [], pub readonly past: List<Outcome> = [] }

// `rejected` is in order of arrival.
pub data Outcome { order: List<Request>, rejected: List<Request> }

pub fn Model.new() -> Model { Model {} }

// Returns the first name that's taken, and then adds nobody.
pub fn Model.submit(edit self, script: [Request]) -> Text? {
  for sent in script {
    if @open.any(other => other.name == sent.name and other != sent) { return sent.name }
  }

  for sent in script { _ = @open.push_unique(sent) }
  none
}

// Returns the first name that isn't there, and then takes nobody out.
pub fn Model.withdraw(edit self, names: [Text]) -> Text? {
  for name in names {
    if not @open.any(request => request.name == name) { return name }
  }

  for name in names {
    if @open.find_where(request => request.name == name) is some(at) { _ = @open.remove(at) }
  }

  none
}

pub fn Model.commit(edit self) {
  @past.push(@outcome())
  @open.clear()
}

// Its version and its value.
pub fn Model.record(self, key: Str) -> (Int, Text)? {
  for at, outcome in reverse @past {
    writer = outcome.order.last_where(request => request.writes.has(key)) else continue
    return (at + 1, try writer.writes[key])
  }

  none
}

pub fn Model.version(self, key: Str) -> Int { @record(key).map(record => record.0) else 0 }

// The keys of the records that it holds, in byte order.
pub fn Model.keys_in(self, group: Str) -> List<Text> {
  written = @past.flat_map(outcome => outcome.order.flat_map(request => request.writes.keys()))
  Set.of(written).keys().filter(key => key.starts_with(group) and @record(key) is not none).sorted()
}

pub fn Model.stamp(self, group: Str) -> Text {
  versions = @keys_in(group).map(key => @version(key))
  "{versions.max() else 0}:{versions.size}"
}

pub fn Model.past_rejections(self, name: Str) -> Int {
  last_win = @past.find_last_where(outcome => outcome.order.any(request => request.name == name))
  @past[(last_win else 0)..].count(outcome => outcome.rejected.any(request => request.name == name))
}

pub fn Model.is_stale(self, request: Request) -> Bool {
  request.reads.any((key, version) => version != @version(key))
    or request.scans.any((group, stamp) => stamp != @stamp(group))
}

// The highest standing comes first, and a tie stays in order of arrival.
pub fn Model.ranking(self) -> List<Request> { @open.sorted_by(request => -@standing(request)) }

fn Model.standing(self, request: Request) -> i128 {
  i128(request.priority) + @past_rejections(request.name)
}

// What a commit would do now.
pub fn Model.outcome(self) -> Outcome {
  var order = List<Request>()
  for candidate in @ranking() {
    if @is_stale(candidate) { continue }
    members = @open.filter(request => request == candidate or order.has(request))
    if readers_first(members) is some(longer) { order = longer }
  }

  accepted = @open.filter(request => order.has(request))
  places = final_order(accepted, accepted.map(request => @standing(request)))
  Outcome {
    order: places.map(at => copy accepted[at]),
    rejected: @open.filter(request => not order.has(request)),
  }
}

// Takes the accepted requests in order of arrival, and returns their positions in the order that
// they run. It lists every wait.
pub fn final_order(accepted: [Request], standings: [i128]) -> List<Size> {
  everyone = List<Size>.filled_by(accepted.size, at => at)
  readers = accepted.map(writer => everyone.filter(at => spoils(writer, accepted[at])))
  all_waits = everyone.map(at => {
    readers[at]
      + accepted[at].writes.keys().flat_map(key => lower_writers(accepted, standings, at, key))
  })

  usual = order_by_rounds(accepted, standings, readers)
  var granted = copy readers
  for usurper in usual {
    has_usurped = accepted[usurper].writes.any((key, _) => {
      writers = usual.filter(at => accepted[at].writes.has(key))
      writers.last() == usurper and writers.any(at => standings[at] > standings[usurper])
    })

    if not has_usurped { continue }
    knot = everyone.filter(at => {
      is_held_up_by(all_waits, at, usurper) and is_held_up_by(all_waits, usurper, at)
    })

    line = fair_line(accepted, standings, knot) else continue
    for member in line {
      for key, _ in accepted[member].writes {
        if line.last_where(at => accepted[at].writes.has(key)) != member { continue }
        granted[member].extend(lower_writers(accepted, standings, member, key))
      }
    }
  }

  order_by_rounds(accepted, standings, granted)
}

fn lower_writers(accepted: [Request], standings: [i128], higher: Size, key: Str) -> List<Size> {
  List<Size>
    .filled_by(accepted.size, at => at)
    .filter(at => standings[at] < standings[higher] and accepted[at].writes.has(key))
}

// Keeps putting someone last, and returns none if it gets stuck.
fn fair_line(accepted: [Request], standings: [i128], take left: List<Size>) -> List<Size>? {
  everyone = List<Size>.filled_by(accepted.size, at => at)
  var line = List<Size>()
  while not left.is_empty() {
    able = left.filter(member => {
      not left.any(at => spoils(accepted[at], accepted[member]))
        and accepted[member].writes.all((key, _) => {
          writers = everyone.filter(at => accepted[at].writes.has(key))
          highest = writers.filter(at => writers.all(other => standings[other] <= standings[at]))
          highest.any(at => at == member or not left.has(at))
        })
    })

    last = try able.max_by(at => (standings[at], at))
    left.retain(at => at != last)
    line.insert(0, last)
  }

  line
}

fn order_by_rounds(
  accepted: [Request],
  standings: [i128],
  take waits_for: List<List<Size>>,
) -> List<Size> {
  everyone = List<Size>.filled_by(accepted.size, at => at)
  for is_first_round in [true, false] {
    for higher in everyone.sorted_by(at => -standings[at]) {
      for key, _ in accepted[higher].writes {
        lower = lower_writers(accepted, standings, higher, key)
        possible = lower.filter(at => not is_held_up_by(waits_for, at, higher))
        if is_first_round and possible != lower { continue }
        waits_for[higher].extend(possible)
      }
    }
  }

  var waiting = everyone, order = List<Size>()
  while waiting.find_where(at => waits_for[at].all(other => order.has(other))) is some(ready) {
    order.push(waiting.remove(ready))
  }

  order
}

// Whether the one waits for the other, directly or not.
pub fn is_held_up_by(waits_for: [List<Size>], waiter: Size, other: Size) -> Bool {
  var ahead: List<Size> = [waiter], done = 0
  while done < ahead.size {
    for next in waits_for[ahead[done]] { _ = ahead.push_unique(next) }
    done += 1
  }

  ahead.has(other)
}

pub fn Model.first_come(self) -> List<Request> {
  var accepted = List<Request>()
  for request in @open {
    if @is_stale(request) or accepted.any(earlier => spoils(earlier, request)) { continue }
    accepted.push(request)
  }

  accepted
}

fn spoils(writer: Request, reader: Request) -> Bool {
  writer.name != reader.name and writer.writes.any((key, _) => {
    reader.reads.has(key) or reader.scans.any((group, _) => key.starts_with(group))
  })
}

// Keeps running the first one that spoils nobody who is left, and returns none if it gets stuck.
fn readers_first(take waiting: List<Request>) -> List<Request>? {
  var order = List<Request>()
  while not waiting.is_empty() {
    at = try waiting.find_where(writer => not waiting.any(reader => spoils(writer, reader)))
    order.push(waiting.remove(at))
  }

  order
}

// Fails the test unless `report` is right for the open batch. A rejection may show any stale read
// or scan, or any cycle, so those are read back and checked, and the rest has to match exactly.
pub fn Model.expect_report(self, title: Str, report: Str) {
  outcome = @outcome()
  first_come = @first_come()
  var opening = "{title}: {outcome.order.size} accepted, {outcome.rejected.size} rejected."
  opening.add(" First-come validation would accept {first_come.size}.\n")
  if not outcome.order.is_empty() { opening.add("\nOrder:\n") }
  for at, request in outcome.order {
    remark = if first_come.has(request) { "" } else { " (first-come would reject it)" }
    opening.add("  {at + 1}. {request.name}{remark}\n")
  }

  if not outcome.rejected.is_empty() { opening.add("\nRejected:\n") }
  expect report.first_bytes(opening.size) == opening and report.ends_with("\n")

  var lines = report[opening.size..].lines()
  for loser in outcome.rejected {
    if @is_stale(loser) {
      @expect_stale_read(loser, lines.remove(0))
    } else {
      ring = @read_ring(loser, outcome.order, lines.remove(0))
      for at in 1..ring.size { @expect_link(ring[at - 1], ring[at], lines.remove(0)) }
    }
  }

  expect lines == []
}

fn Model.expect_stale_read(self, late: Request, line: Str) {
  expect late.reads.any((key, seen) => {
    now = @version(key)
    seen != now and line == "  {late.name} is stale: it read {key}@{seen}, which is now {key}@{now}"
  })
    or late.scans.any((group, seen) => {
      now = @stamp(group)
      seen != now
        and line == "  {late.name} is stale: it scanned {group}@{seen}, which is now {group}@{now}"
    })
}

// Returns those that the line names, from the loser around to the loser again. Each of the others
// has to be named once, to be accepted, and to outrank the loser.
fn Model.read_ring(self, loser: Request, accepted: [Request], line: Str) -> List<Request> {
  start = "  {loser.name} would close a cycle: {loser.name} -> "
  end = " -> {loser.name}"
  expect line.starts_with(start) and line.ends_with(end)

  ranking = @ranking()
  var ring: List<Request> = [loser]
  for name in line.trim_prefix(start).trim_suffix(end).split_text(" -> ") {
    winner = accepted.first_where(request => request.name == name)
      else panic("a cycle names someone who wasn't accepted")
    expect not ring.has(winner)
    expect ranking.first_where(request => request == winner or request == loser) == winner
    ring.push(winner)
  }

  ring + [loser]
}

fn Model.expect_link(self, reader: Request, writer: Request, line: Str) {
  standing_text = match @past_rejections(reader.name) {
    0 => "priority {reader.priority}"
    1 => "priority {reader.priority} + 1 past rejection"
    count => "priority {reader.priority} + {count} past rejections"
  }

  expect reader.reads.any((key, _) => {
    writer.writes.has(key)
      and line == "    {reader.name} ({standing_text}) read {key}, which {writer.name} writes"
  })
    or reader.scans.any((group, _) => writer.writes.any((key, _) => {
      reason = "scanned {group}, where {writer.name} writes {key}"
      key.starts_with(group) and line == "    {reader.name} ({standing_text}) {reason}"
    }))
}
