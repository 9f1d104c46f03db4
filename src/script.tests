import ./transactions { Record, Records, Stamp, Transaction }

fn parse(script: [u8]) -> List<Transaction> {
  var parser = Parser.new()
  for line in script.split('\n') { parser.add_line(line) }
  parser.finish().transactions
}

const sample = """
  # The rooftop needs morning light.
  transaction ana-rooftop priority -2
    read location/rooftop@1
    read\tscene/12@0
    scan  booking/06:00/@3:12

    write  scene/12  06:00  café #2 @ the rooftop
    delete scene/13
  end
  transaction idle
  end
  """

test "reads every kind of line" {
  rooftop = Transaction {
    name: "ana-rooftop",
    priority: -2,
    reads: Map.of_pairs([("location/rooftop", 1), ("scene/12", 0)]),
    scans: Map.of_pairs([("booking/06:00/", Stamp { version: 3, count: 12 })]),
    writes: Map.of_pairs([
      ("scene/12", :set("06:00  café #2 @ the rooftop")),
      ("scene/13", :delete),
    ]),
  }

  expect parse(sample) == [rooftop, Transaction { name: "idle" }]
  expect parse("").is_empty()
}

test "blanks at the end of a line are dropped, and a comment may have control characters" {
  expect parse("# \u{1b}[2J\ntransaction a \nwrite k v\tw \t\nend ")
    == [Transaction { name: "a", writes: Map.of_pairs([("k", :set("v\tw"))]) }]
}

// These are all the ways that Unicode has to end a line, and an editor may show any of them as one.
test "however a line or a comment ends, the script is read whole or refused" {
  ending = each("\n", "\r\n", "\r", "\u{b}", "\u{c}", "\u{85}", "\u{2028}", "\u{2029}")
  comment = each("", "\n#", "\n  # Ask first.")
  lines = sample.lines()
  at = each(1..lines.size)
  script = "{lines[..at].join("\n")}{comment}{ending}{lines[at..].join("\n")}"

  transactions = parse(script) catch Mistake(_) {
    expect ending is not "\n" | "\r\n"
    return
  }

  expect transactions == parse(sample)
}

test is_key {
  "scene/12" => true
  "café"     => true
  ""         => false
  "a@1"      => false
  "a b"      => false
  "a\tb"     => false
  "a\nb"     => false
}

fn expect_mistake(script: [u8], line_number: Int, problem: Problem) {
  expect parse(script) fails Mistake(mistake) and mistake == Mistake { line_number, problem }
}

test "names the line of a mistake between transactions" {
  expect_mistake([0xff], 1, :not_utf8)
  expect_mistake("transaction a\u{1b}[2J", 1, :unprintable)
  expect_mistake(each("end", "read a@1", "transaction", "transaction a b"), 1, :no_transaction)
  expect_mistake("transaction a priority {each("high", "9223372036854775808")}", 1, :bad_priority)
  expect_mistake("transaction a\nend\ntransaction a\nend", 3, :name_used_twice)
  expect_mistake("\ntransaction a\nwrite k v", 2, :no_end)
}

test "names the line of a mistake in a transaction" {
  (step, problem) = each(
    ("transaction b", Problem.unknown_step),
    ("end now", Problem.unknown_step),
    ("read k", Problem.bad_read),
    ("read k@-1", Problem.bad_read),
    ("read k@1 j@1", Problem.bad_read),
    ("read k@9223372036854775807", Problem.bad_read),
    ("read @1", Problem.bad_key),
    ("read seen@2", Problem.read_twice),
    ("write k", Problem.bad_write),
    ("write k@1 v", Problem.bad_key),
    ("delete", Problem.bad_delete),
    ("delete k j", Problem.bad_delete),
    ("delete changed", Problem.written_twice),
  )

  expect_mistake("transaction a\nread seen@1\nwrite changed v\n{step}\nend", 4, problem)
}

test "a line with two mistakes is refused for the one that's looked for first" {
  (line, problem) = each<(Str, Problem)>(
    ("write k \u{1b}\u{2028}v", :bad_line_ending),
    ("# \u{1b}\u{2028}v", :bad_line_ending),
    ("erase k\u{1b}", :unprintable),
    ("write k@\u{200f} v", :unprintable),
    ("write k@ \u{1b}", :unprintable),
    ("write k@ \u{200f}", :bad_key),
    ("write k@", :bad_write),
    ("delete k@ j", :bad_delete),
    ("read @x", :bad_read),
    ("read seen\u{a0}@x", :bad_read),
    ("scan g@x", :bad_scan),
    ("read seen\u{a0}@1", :read_twice),
  )

  expect_mistake("transaction a\nread seen\u{a0}@1\n{line}\nend", 3, problem)
}

test "a heading with two mistakes is refused for the one that's looked for first" {
  expect_mistake(concat(["# \u{2028}", [u8(0xff)]]), 1, :not_utf8)
  expect_mistake("transaction a\nend\ntransaction a priority high", 3, :bad_priority)
  expect_mistake("transaction a\nend\ntransaction a priority high 1", 3, :no_transaction)
}

test "names the line of a malformed or repeated scan" {
  (operands, problem) = each(
    ("", Problem.bad_scan),
    ("g/", Problem.bad_scan),
    ("g/@1", Problem.bad_scan),
    ("g/@1:", Problem.bad_scan),
    ("g/@:1", Problem.bad_scan),
    ("g/@1:1:1", Problem.bad_scan),
    ("g/@-1:1", Problem.bad_scan),
    ("g/@1:+1", Problem.bad_scan),
    ("g/@9223372036854775807:1", Problem.bad_scan),
    ("g/@1:99999999999999999999", Problem.bad_scan),
    ("g/@1:1 h/@1:1", Problem.bad_scan),
    ("g@1:1", Problem.bad_group),
    ("@1:1", Problem.bad_group),
    ("g@h/@1:1", Problem.bad_group),
    ("seen/@1:1", Problem.scanned_twice),
    ("seen/@2:2", Problem.scanned_twice),
  )

  expect_mistake("transaction a\nread seen/@1\nscan seen/@1:1\nscan {operands}\nend", 4, problem)
}

test "an odd space in a group is refused, even if a record has that very key" {
  records: Records = Map.of_pairs([("a\u{a0}/", Record { value: "v", version: 1 })])
  var parser = Parser.new()
  for line in "transaction a\nread a\u{a0}/@1\nscan a\u{a0}/@1:1\nend".lines() {
    parser.add_line(line)
  }

  expect parser.finish().check_spaces(records) fails OddSpace { line_number: 3, .. }
}

test "a damaged script is read or refused, and never panics" (position: u16, new_byte: u8?) {
  var script = copy sample.bytes
  index = Int(position) % script.size
  if new_byte is some(byte) { script[index] = byte } else { script.truncate(index) }
  _ = parse(script) catch Mistake(_) { return }
}

// Line breaks are left out, since they have a refusal of their own.
fn unprintable_characters() -> List<Char> {
  List
    .filled_by(0x110000, code => u32(code))
    .filter_map(code => Char.of(code))
    .filter(c => c.is_unsafe_to_print() and c is not '\t' | '\n' and not is_other_line_ending(c))
}

test "the three marks of direction are kept in a value, and all else that's unprintable is refused" {
  for character in unprintable_characters() {
    is_mark = Int(character) is 0x200e | 0x200f | 0x61c
    for shape in ["_", "_a", "a_", "a_b", "a _ b", "_\t_"] {
      value = shape.replace("_", "{character}")
      script = "transaction a\n write\tk  {value} \nend"
      if is_mark {
        expect parse(script)[0].writes["k"] == :set(value)
      } else {
        expect_mistake(script, 2, :unprintable)
      }
    }

    for step in [
      "write _k v",
      "write k_ v",
      "write _ v",
      "write k_",
      "_write k v",
      "write_ k v",
      "_ write k v",
      "write k v\u{200f}\u{202e}_",
      "delete k_",
      "delete k _",
      "read k_@0",
      "read k@0_",
      "read k@0 _",
      "scan g_/@0:0",
      "scan g/@0:0 _",
      "end_",
      "end _",
      "_",
    ] {
      expect_mistake("transaction a\n{step.replace("_", "{character}")}\nend", 2, :unprintable)
    }

    for heading in ["transaction a_", "transaction _", "transaction a priority _1", "write k _"] {
      expect_mistake(heading.replace("_", "{character}"), 1, :unprintable)
    }

    expect not is_key("k{character}") and not is_group("g{character}/")
  }
}
