// README.md's examples print what it says.
import server/scenarios { run_command }
import ../main { output_of, with_database }

const readme: [u8] = embed "../../README.md"
const schedule: [u8] = embed "../../examples/schedule.txt"
const changes: [u8] = embed "../../examples/changes.txt"
const bookings: [u8] = embed "../../examples/bookings.txt"

fn indented(text: Str) -> Text {
  text.lines().map(line => if line == "" { "\n" } else { "    {line}\n" }).join("")
}

fn is_shown(script: [u8]) -> Bool { readme.contains(":\n\n{indented(script.utf8_lossy())}\n") }

test "the README's example prints what it says" with scenarios {
  with_database(() => {
    expect run_command("submit db", input: schedule).exit_code == 0
    _ = output_of("commit db")
    expect is_shown(changes)
    expect run_command("submit db", input: changes).exit_code == 0
    quoted = indented(output_of("commit db"))
    expect readme.contains("prints:\n\n{quoted}\nBen goes")
    expect output_of("show db") == """
      cast/mara@1 called at 07:30
      location/diner@2 open until 16:00
      location/rooftop@1 open from 08:00
      scene/12@2 08:00 on the rooftop
      scene/14@2 13:00 in the diner

      """
  })
}

test "the README's double booking is prevented as it says" with scenarios {
  with_database(() => {
    expect output_of("list db booking/diner/") == "booking/diner/@0:0\n"
    expect is_shown(bookings)
    expect run_command("submit db", input: bookings).exit_code == 0
    expect readme.contains("prints:\n\n{indented(output_of("commit db"))}\nNarrower")
  })
}
