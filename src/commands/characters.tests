// Odd spaces, marks of direction and line endings in a script.
import server/scenarios { run_command }
import ../main {
  failure, odd_space, old_database, output_of, two_knots, with_database, with_saved_database,
}

// Unicode's white space beyond ASCII, and then the three that have no width. Line breaks are left
// out, since they have a refusal of their own.
const odd_codes = """
  00A0 1680 2000 2001 2002 2003 2004 2005 2006 2007 2008 2009 200A 202F 205F 3000
  200B 2060 FEFF
  """

fn character(code: Str) -> Char {
  Char.of(u32(code.parse_digits(16) else panic("it isn't hex"))) else panic("it isn't a character")
}

const noa = "\u{200f}נועה \u{200e}07:30\u{200f}"
const diner = "مطعم \u{61c}14:00"

const pasted_drafts = """
  transaction eli priority 1
  delete scene/14
  write sheet Eli's draft
  end
  transaction flo priority 2
  write sheet Flo's draft
  write cast/noa {noa}
  end
  transaction gus priority 2
  scan booking/diner/@0:0
  write sheet Gus's draft
  end
  transaction hal
  write booking/diner/14/scene-14 {diner}
  write scene/14 14:00 in the diner
  end
  """

test "a step or a transaction isn't lost to a comment that ends in a lone CR" with scenarios {
  (script, line_number) = each<(Str, Int)>(
    ("# For tomorrow\rtransaction ana\rwrite a v\rend\r", 1),
    ("transaction ana\n# Only if it's free\rread a@0\nwrite a v\nend\n", 2),
  )

  with_database(() => {
    expect run_command("submit db", input: script)
      == failure(1, "line {line_number}: a line has to end with LF or CR LF")
  })
}

test "a no-break space that's pasted after a key doesn't make it another key" with scenarios {
  step = each("delete scene/12\u{a0}", "write scene/12\u{a0}07:00 on the rooftop")
  with_database(() => {
    _ = output_of("submit db", "transaction setup\nwrite scene/12 09:00\nend")
    _ = output_of("commit db")
    expect run_command("submit db", input: "transaction di\nend\ntransaction eli\n{step}\nend")
      == odd_space(4, "U+00A0")
    expect output_of("commit db") == "Batch 2 is empty, so there's nothing to commit.\n"
  })
}

test "no odd space gets into any part of any name or key" with scenarios {
  code = each(odd_codes.words().list())
  (line_number, transaction) = each<(Int, Str)>(
    (3, "transaction WORD\nend"),
    (3, "transaction WORD priority 1\nend"),
    (4, "transaction ben\nread WORD@0\nend"),
    (4, "transaction ben\nscan WORD/@0:0\nend"),
    (4, "transaction ben\nwrite WORD at dawn\nend"),
    (4, "transaction ben\ndelete WORD\nend"),
  )

  with_database(() => {
    for shape in ["_", "_café", "café_", "ca_fé"] {
      word = shape.replace("_", "{character(code)}")
      text = "transaction ana\nend\n{transaction.replace("WORD", word)}"
      expect run_command("submit db", input: text) == odd_space(line_number, "U+{code}")
    }

    expect output_of("commit db") == "Batch 1 is empty, so there's nothing to commit.\n"
  })
}

test "a value, a comment and `show` may have any odd space" with scenarios {
  space = character(each(odd_codes.words().list()))
  value = "{space}4{space}pm{space}"
  with_database(() => {
    _ = output_of("submit db", "#{value}\ntransaction ana\n# {value}\nwrite a {value}\nend")
    _ = output_of("commit db")
    expect output_of("show db a 'a{space}'") == "a@1 {value}\na{space}@0\n"
  })
}

test "only the exact key of a record that exists may have an odd space" with scenarios {
  key = "scene/12\u{a0}07:00"
  with_saved_database(old_database, () => {
    for (text, line_number, code) in [
      ("transaction {key}\nend", 1, "U+00A0"),
      ("transaction di\nread {key}@2\nwrite {key}0 v\nend", 3, "U+00A0"),
      ("transaction di\nwrite scene/12\u{202f}07:00\u{a0} v\ndelete \u{a0}\nend", 2, "U+202F"),
      ("transaction di\ndelete scene/13\u{200b}\nend", 2, "U+200B"),  // The open batch writes this.
    ] {
      expect run_command("submit db", input: text) == odd_space(line_number, code)
    }

    _ = output_of("submit db", "transaction di\nread {key}@2\nwrite {key} moved\nend")
    _ = output_of("commit db")
    expect output_of("show db '{key}'") == "{key}@3 moved\n"

    deletion = "transaction di\ndelete {key}\nend"
    _ = output_of("submit db", deletion)
    _ = output_of("commit db")
    expect output_of("show db '{key}'") == "{key}@0\n"
    expect run_command("submit db", input: deletion) == odd_space(2, "U+00A0")
  })
}

test "a script with another mistake is refused for that, and not for an odd space" with scenarios {
  (text, message) = each<(Str, Str)>(
    ("transaction a\nwrite k\u{a0}v\nend", "line 2: expected `write KEY VALUE`"),
    ("transaction a\nread k@0\u{a0}\nend", "line 2: expected `read KEY@VERSION`"),
    ("transaction a\ndelete k\u{a0}@\nend", "line 2: a key can't be empty or contain @"),
    ("transaction a\ndelete k\u{2028}\nend", "line 2: a line has to end with LF or CR LF"),
    ("transaction a\u{a0}", "line 1: this transaction has no `end`"),
  )

  with_database(() => {
    expect run_command("submit db", input: text) == failure(1, message)
  })
}

test "pasted Hebrew and Arabic keep their marks of direction, but only in values" with scenarios {
  with_database(() => {
    _ = output_of("submit db", two_knots)
    _ = output_of("commit db")
    for steps in [
      "write note/1 \u{200f}שלום\nwrite call/mara\u{200f} 10:00",
      "write note/1 07:00\u{200e}\nwrite note/2 \u{202e}00:70",
    ] {
      expect run_command("submit db", input: "transaction kit\n{steps}\nend\n")
        == failure(1, "line 3: the line has a control character")
    }

    expect output_of("submit db", pasted_drafts)
      == "eli flo gus hal".words().map(name => "{name} is in batch 2.\n").join("")
    expect output_of("commit db") == """
      Batch 2: 4 accepted, 0 rejected. First-come validation would accept 4.

      Order:
        1. gus
        2. hal
        3. eli
        4. flo

      """
    expect output_of("show db") == """
      booking/diner/14/scene-14@2 {diner}
      call/mara@1 07:00
      call/noor@1 08:15
      cast/noa@2 {noa}
      sheet@2 Flo's draft
      weather@1 rain

      """
    expect output_of("list db cast/ booking/")
      == "cast/@2:1\n  cast/noa@2 {noa}\nbooking/@2:1\n  booking/diner/14/scene-14@2 {diner}\n"
  })
}
