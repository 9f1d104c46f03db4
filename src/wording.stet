// What a report has to say about a plan, byte for byte. These only appear in claims, which carry
// the plan's rules through to the text: no place in the order, no rejection and no member of a
// cycle is left out, added or moved.
import ./rules { Plan }
import ./survey { Survey }
import ./transactions { Records, Transaction }

// `passes` says which transactions first-come validation would accept.
pub spec fn summary(title: Str, batch: [Transaction], plan: Plan, passes: [Bool]) -> [u8] {
  "{title}: {plan.order.size} accepted, {batch.size - plan.order.size} rejected.".bytes
    + " First-come validation would accept {passes.count(has_passed => has_passed)}.\n".bytes
}

pub spec fn order(batch: [Transaction], plan: Plan, passes: [Bool]) -> [u8] {
  if plan.order.is_empty() { return [] }
  "\nOrder:\n".bytes
    + range_list(0, plan.order.size).flat_map(place => place_line(batch, plan, passes, place))
}

pub spec fn place_line(batch: [Transaction], plan: Plan, passes: [Bool], place: Int) -> [u8] {
  index = plan.order.get(place) else return []
  accepted = batch.get(index) else return []
  remark = if passes.get(index) == true { "" } else { " (first-come would reject it)" }
  "  {place + 1}. {accepted.name}{remark}\n".bytes
}

pub spec fn rejections(records: Records, survey: Survey, batch: [Transaction], plan: Plan) -> [u8] {
  heading = if plan.order.size < batch.size { "\nRejected:\n" } else { "" }
  heading.bytes + range_list(0, plan.verdicts.size)
    .flat_map(index => rejection(records, survey, batch, plan, index))
}

pub spec fn rejection(
  records: Records,
  survey: Survey,
  batch: [Transaction],
  plan: Plan,
  index: Int,
) -> [u8] {
  match plan.verdicts.get(index) {
    some(:stale(key)) => if batch.get(index) is some(late) {
      stale_read(records, late, key)
    } else {
      []
    }
    some(:stale_scan(group)) => if batch.get(index) is some(late) {
      stale_scan(survey, late, group)
    } else {
      []
    }
    some(:cycle(ring)) => cycle(survey, batch, ring)
    some(:accepted(_)) | none => []
  }
}

pub spec fn stale_read(records: Records, late: Transaction, key: Str) -> [u8] {
  seen = late.reads.get(key) else return []
  current = if records.get(key) is some(record) { record.version } else { 0 }
  "  {late.name} is stale: it read {key}@{seen}, which is now {key}@{current}\n".bytes
}

// By its own claim, `Survey.of` gives each scanned group's true stamp.
pub spec fn stale_scan(survey: Survey, late: Transaction, group: Str) -> [u8] {
  seen = late.scans.get(group) else return []
  current = survey.stamps.get(group) else return []
  "  {late.name} is stale: it scanned {group}@{seen.version}:{seen.count},".bytes
    + " which is now {group}@{current.version}:{current.count}\n".bytes
}

// The first line goes all the way around the ring, and then each link has a line of its own.
pub spec fn cycle(survey: Survey, batch: [Transaction], ring: [Size]) -> [u8] {
  ring_line(batch, ring)
    + range_list(0, ring.size).flat_map(at => link_line(survey, batch, ring, at))
}

pub spec fn ring_line(batch: [Transaction], ring: [Size]) -> [u8] {
  if ring.is_empty() { return [] }
  loser = name_at(batch, ring[0])
  around = ring.flat_map(member => name_at(batch, member) + " -> ".bytes)
  "  ".bytes + loser + " would close a cycle: ".bytes + around + loser + "\n".bytes
}

// By its own claim, `read_overwritten_by` gives a record that the one read and the other writes.
// Likewise `overwritten_scan` gives a group that the one scanned, and a key that the other writes
// there.
pub spec fn link_line(survey: Survey, batch: [Transaction], ring: [Size], at: Int) -> [u8] {
  if not 0 <= at < ring.size { return [] }
  reader = batch.get(ring[at]) else return []
  next = ring.get(at + 1) else ring[0]
  writer = batch.get(next) else return []
  start = "    {reader.name} (".bytes + standing_text(reader)
  if reader.read_overwritten_by(writer) is some(key) {
    return start + ") read {key}, which {writer.name} writes\n".bytes
  }

  (group, key) = survey.overwritten_scan(batch, ring[at], next) else return []
  start + ") scanned {group}, where {writer.name} writes {key}\n".bytes
}

pub spec fn standing_text(member: Transaction) -> [u8] {
  "priority {member.priority}".bytes + match member.past_rejections {
    0 => []
    1 => " + 1 past rejection".bytes
    else => " + ".bytes + decimal_with_commas(member.past_rejections) + " past rejections".bytes
  }
}

pub spec fn name_at(batch: [Transaction], index: Int) -> [u8] {
  if batch.get(index) is some(member) { member.name.bytes } else { [] }
}
