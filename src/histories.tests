// Draws what a crew of directors might do over several batches.
import random { Rng }
import ./model { Model, Request }

// There are few of each, so that they collide. Some keys differ only in case or in length.
const names: [Text] = ["ana", "ben", "cy", "di", "eli", "fay", "gus", "Ana", "zoë", "end"]

pub const keys: [Text] = [
  "a", "A", "b", "scene/1", "scene/10", "scene/2", "café", "end", "a/", "a/b/c", "scene/1/a",
]

pub const groups: [Text] = ["a/", "a/b/", "b/", "scene/", "scene/1/"]
const priorities: [Int] = [0, 0, 0, 0, 0, 1, 1, 1, 2, 2, -1, -1, Int.min_value(), Int.max_value()]

pub type Step =
  | submit(script: List<Request>)
  | submit_cut_short(script: List<Request>)  // The transaction after these has no `end`.
  | submit_pasted(script: List<Request>)     // The transaction after these has an odd space.
  | withdraw(names: List<Text>)
  | preview
  | commit
  | init
  | power_cut

pub fn next_step(edit rng: Rng, model: Model) -> Step {
  match rng.below(23) {
    0..=3 => :submit(new_requests(edit rng, model))
    4..=5 => :submit(ring(edit rng, model))
    6..=8 => :submit(retries(edit rng, model))
    9..=10 => :submit(new_requests(edit rng, model) + repeats(edit rng, model))
    11 => :submit_cut_short(new_requests(edit rng, model))
    12 => :preview
    13 => :init
    14 => :power_cut
    15 => :submit_pasted(new_requests(edit rng, model))
    16..=17 => :withdraw(leavers(edit rng, model))
    else => :commit
  }
}

// Writes each request's lines in a random order.
pub fn script_text(edit rng: Rng, script: [Request]) -> Text {
  var text = ""
  for request in script {
    var lines = request.reads.map((key, version) => "read {key}@{version}\n")
    lines.append(request.scans.map((group, stamp) => "scan {group}@{stamp}\n"))
    for key, write in request.writes {
      lines.push(if write is some(value) { "write {key} {value}\n" } else { "delete {key}\n" })
    }

    rng.shuffle(edit lines)
    priority = if request.priority == 0 { "" } else { " priority {request.priority}" }
    text.add("transaction {request.name}{priority}\n{lines.join("")}end\n")
  }

  text
}

fn one_of<T: Copy>(edit rng: Rng, choices: [T]) -> T { choices[rng.below(choices.size)] }

fn free_names(edit rng: Rng, model: Model, at_most: Size) -> List<Text> {
  free = names.filter(name => not model.open.any(request => request.name == name))
  rng.sample(free, min(at_most, free.size))
}

fn add_write(edit rng: Rng, edit request: Request, key: Str) {
  request.writes[key] = if rng.chance(0.25) { none } else { "{request.name} {rng.below(100)}" }
}

// A few reads and scans are of any version, up to one that doesn't exist yet.
fn new_requests(edit rng: Rng, model: Model) -> List<Request> {
  var script = List<Request>()
  count = rng.between(1, 4)
  for name in free_names(edit rng, model, count) {
    var request = Request { name, priority: one_of(edit rng, priorities) }
    for key in rng.sample(keys, rng.below(3)) {
      is_guess = rng.chance(0.1)
      request.reads[key] = if is_guess {
        rng.below(model.past.size + 2)
      } else {
        model.version(key)
      }
    }

    for group in rng.sample(groups, one_of(edit rng, [0, 0, 1, 2])) {
      is_guess = rng.chance(0.1)
      request.scans[group] = if is_guess {
        "{rng.below(model.past.size + 2)}:{rng.below(3)}"
      } else {
        model.stamp(group)
      }
    }

    for key in rng.sample(keys, rng.below(4)) { add_write(edit rng, edit request, key) }
    script.push(request)
  }

  script
}

// Long cycles seldom come about by chance.
fn ring(edit rng: Rng, model: Model) -> List<Request> {
  count = rng.between(2, keys.size)
  members = free_names(edit rng, model, count)
  links = rng.sample(keys, members.size)
  var script = List<Request>()
  for at, name in members {
    var request = Request { name, priority: rng.below(2) }
    if groups.last_where(group => links[at].starts_with(group)) is some(narrowest)
        and rng.chance(0.5) {
      request.scans[narrowest] = model.stamp(narrowest)
    } else {
      request.reads[links[at]] = model.version(links[at])
    }

    add_write(edit rng, edit request, links[(at + 1) % links.size])
    script.push(request)
  }

  rng.shuffle(edit script)
  script
}

// The last batch's losers try again, most of them after reading afresh.
fn retries(edit rng: Rng, model: Model) -> List<Request> {
  latest = model.past.last() else return []
  var script = copy latest.rejected
  for edit request in script {
    if rng.chance(0.3) { continue }
    for key in request.reads.keys() { request.reads[key] = model.version(key) }
    for group in request.scans.keys() { request.scans[group] = model.stamp(group) }
  }

  script
}

// Most of these are in the open batch, and some are named twice.
fn leavers(edit rng: Rng, model: Model) -> List<Text> {
  var chosen = List<Text>()
  for _ in 0..rng.between(1, 3) {
    is_guess = model.open.is_empty() or rng.chance(0.1)
    chosen.push(if is_guess { one_of(edit rng, names) } else { one_of(edit rng, model.open).name })
  }

  chosen
}

// Some of the open batch are sent again, either as they were or with one thing changed.
fn repeats(edit rng: Rng, model: Model) -> List<Request> {
  var script = rng.sample(model.open, min(2, model.open.size))
  for edit request in script {
    key = one_of(edit rng, keys)
    match rng.below(8) {
      0 => request.priority = one_of(edit rng, priorities)
      1 => request.reads[key] = model.version(key) + 1
      2 => add_write(edit rng, edit request, key)
      3 => request.scans[one_of(edit rng, groups)] = "1:1"
      else => {}
    }
  }

  script
}
