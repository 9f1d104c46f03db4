// Groups, as `list` prints them and as scans rely on them.
import server/scenarios { run_command }
import ../main { damaged, failure, files_in, no_database, output_of, with_database }

const first_bookings = """
  transaction schedule
  scan booking/@0:0
  write booking/diner/11/scene-15 the quarrel
  write booking/diner/09/scene-14 breakfast
  write booking/diner-annex/09/scene-3 the phone call
  write booking/rooftop/06/scene-12 sunrise
  write location/diner open all day
  end
  """

const rival_bookings = """
  transaction ana
  scan booking/diner/@1:2
  write booking/diner/14/scene-20 the proposal
  end
  transaction ben
  scan booking/diner/14/@0:0
  write booking/diner/14/scene-21 the robbery
  end
  transaction cy
  delete booking/rooftop/06/scene-12
  end
  transaction di
  scan booking/@1:4
  scan booking/park/@0:0
  write sheet/draft four bookings
  end
  transaction eli
  scan booking/diner-annex/@1:1
  write location/diner closed after 16:00, with its annex
  end
  transaction flo priority 1
  read location/diner@1
  write booking/diner-annex/17/scene-4 the farewell
  end
  transaction gus
  scan booking/rooftop/@1:2
  write booking/rooftop/07/scene-13 the chase
  end
  """

test "`list` prints each group in the order given, with its stamp and its records" with scenarios {
  with_database(() => {
    for keys in ["a/b/é a/b/ a/b/c/d a/b/Z", "a/b/c-d", "a/b a/b-annex/9"] {
      writes = keys.words().map(key => "write {key} is  set\n").join("")
      _ = output_of("submit db", "transaction setup\n{writes}end")
      _ = output_of("commit db")
    }

    _ = output_of("submit db", "transaction waiting\nwrite b/1 v\nend")
    before = files_in("db")
    expect output_of("list db a/b/c/ b/ a/b/ a/b/c/") == """
      a/b/c/@1:1
        a/b/c/d@1 is  set
      b/@0:0
      a/b/@2:5
        a/b/@1 is  set
        a/b/Z@1 is  set
        a/b/c-d@2 is  set
        a/b/c/d@1 is  set
        a/b/é@1 is  set
      a/b/c/@1:1
        a/b/c/d@1 is  set

      """
    expect files_in("db") == before
    expect output_of("show db a/ a/b/") == "a/@0\na/b/@1 is  set\n"
  })
}

test "`list` names the first argument that isn't a group, and needs a database" with scenarios {
  with_database(() => {
    for bad in ["a", "a/b", "", "a@1/", "a b/", "a/@0:0"] {
      refusal = failure(1, "\"{bad}\" isn't a group, which is like a key and ends with /")
      for folder in ["db", "typo"] { expect run_command("list {folder} a/ '{bad}' z") == refusal }
    }

    expect run_command("list db").exit_code == 2
    expect run_command("list typo a/") == no_database()

    scenarios.write_file("db/head", "scribble")
    expect run_command("list db a/") == damaged("head")
  })
}

test "two directors who each find the diner free don't both book it" with scenarios {
  with_database(() => {
    expect output_of("submit db", first_bookings) == "schedule is in batch 1.\n"
    expect output_of("commit db") == """
      Batch 1: 1 accepted, 0 rejected. First-come validation would accept 1.

      Order:
        1. schedule

      """
    expect output_of("list db booking/diner/ booking/diner/14/") == """
      booking/diner/@1:2
        booking/diner/09/scene-14@1 breakfast
        booking/diner/11/scene-15@1 the quarrel
      booking/diner/14/@0:0

      """
    expect output_of("submit db", rival_bookings)
      == "ana ben cy di eli flo gus".words().map(name => "{name} is in batch 2.\n").join("")

    hal = "transaction hal\nwrite cast/mara called at 07:30\nend"
    expect run_command("submit db", input: "{hal}\ntransaction ivy\nscan booking/diner@1:2\nend\n")
      == failure(1, "line 5: a group has to end with /, and can't contain @")
    expect output_of("commit db") == """
      Batch 2: 4 accepted, 3 rejected. First-come validation would accept 3.

      Order:
        1. di (first-come would reject it)
        2. ana
        3. cy
        4. flo (first-come would reject it)

      Rejected:
        ben would close a cycle: ben -> ana -> ben
          ben (priority 0) scanned booking/diner/14/, where ana writes booking/diner/14/scene-20
          ana (priority 0) scanned booking/diner/, where ben writes booking/diner/14/scene-21
        eli would close a cycle: eli -> flo -> eli
          eli (priority 0) scanned booking/diner-annex/, where flo writes booking/diner-annex/17/scene-4
          flo (priority 1) read location/diner, which eli writes
        gus is stale: it scanned booking/rooftop/@1:2, which is now booking/rooftop/@1:1

      """
    expect output_of("list db booking/rooftop/ booking/") == """
      booking/rooftop/@0:0
      booking/@2:5
        booking/diner-annex/09/scene-3@1 the phone call
        booking/diner-annex/17/scene-4@2 the farewell
        booking/diner/09/scene-14@1 breakfast
        booking/diner/11/scene-15@1 the quarrel
        booking/diner/14/scene-20@2 the proposal

      """
  })
}
