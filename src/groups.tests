import random
import ./transactions { Record, Records, Stamp }

fn groups_of(names: Str) -> Groups {
  var groups = Groups.new()
  for name in names.words() { groups.add(name) }
  groups
}

fn holders_of(key: Str) -> Text { groups_of("a/b/ a/ a// / é/").holding(key).join(" ") }

test holders_of {
  "a/b/c/d" => "a/ a/b/"
  "a/b/"    => "a/ a/b/"
  "a/b"     => "a/"
  "a/b-c/d" => "a/"
  "a//b/"   => "a/ a//"
  "/a/"     => "/"
  "é/é"     => "é/"
  "A/b/"    => ""
  "b/a/"    => ""
  "a"       => ""
}

test "stamps and contents match a plain search of the records" (seed: u32) {
  var rng = random.new(seed), records = Records()
  for _ in 0..rng.below(40) {
    key = List.filled_by(rng.between(1, 5), _ => ["a", "é", "-", "/", "/"][rng.below(5)]).join("")
    records[key] = Record { value: "v", version: rng.between(1, 9) }
  }

  groups = groups_of("/ // a/ a// a/a/ a-/ é/ /é/")
  for group in groups.names {
    held = records.keys().filter(key => key.starts_with(group)).sorted()
    version = held.map(key => records[key].version).max() else 0
    expect groups.stamps(records)[group] == Stamp { version, count: held.size }
    expect groups.contents(records)[group] == held
  }
}
