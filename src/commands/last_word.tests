// Who has the last word on a record that several accepted transactions write.
import server/scenarios
import ../main { output_of, two_knots, with_database }

const rival_calls = """
  transaction ana priority 5
  write call/mara 06:00
  end
  transaction ben priority 2
  delete scene/14
  end
  transaction cy priority 9
  write call/noor 07:15
  end
  transaction di
  write call/mara 09:00
  write scene/14 14:00 in the diner
  end
  transaction eli priority 1
  write weather rain
  end
  transaction flo priority 1
  write weather sun
  end
  transaction gus
  read scene/9@4
  write call/mara 07:00
  end
  transaction hal priority 8
  read scene/9@4
  write call/mara 05:00
  end
  """

const later_calls = """
  transaction gus
  read scene/9@0
  write call/mara 07:00
  end
  transaction ivy
  write call/mara 08:00
  end
  transaction jo priority -1
  delete call/mara
  write location/diner closed
  end
  transaction kit priority 3
  write call/noor 07:45
  end
  transaction lee priority 9
  read location/diner@0
  write sheet/draft no word from the diner
  end
  """

test "the higher standing has the last word" with scenarios {
  second_outcome = """
    5 accepted, 0 rejected. First-come validation would accept 4.

    Order:
      1. kit
      2. lee (first-come would reject it)
      3. jo
      4. ivy
      5. gus

    """

  with_database(() => {
    expect output_of("submit db", rival_calls)
      == "ana ben cy di eli flo gus hal".words().map(name => "{name} is in batch 1.\n").join("")
    expect output_of("commit db") == """
      Batch 1: 6 accepted, 2 rejected. First-come validation would accept 6.

      Order:
        1. cy
        2. di
        3. ana
        4. ben
        5. eli
        6. flo

      Rejected:
        gus is stale: it read scene/9@4, which is now scene/9@0
        hal is stale: it read scene/9@4, which is now scene/9@0

      """
    expect output_of("show db") == "call/mara@1 06:00\ncall/noor@1 07:15\nweather@1 sun\n"

    expect output_of("submit db", later_calls)
      == "gus ivy jo kit lee".words().map(name => "{name} is in batch 2.\n").join("")
    expect output_of("preview db") == "Batch 2, if it's committed now: {second_outcome}"
    expect output_of("commit db") == "Batch 2: {second_outcome}"
    expect output_of("show db") == """
      call/mara@2 07:00
      call/noor@2 07:45
      location/diner@2 closed
      sheet/draft@2 no word from the diner
      weather@1 sun

      """
  })
}

test "a wait that decides no record gives way, even beside a knot with no way out" with scenarios {
  with_database(() => {
    expect output_of("submit db", two_knots)
      == "ana ben di cy ivy jo".words().map(name => "{name} is in batch 1.\n").join("")
    expect output_of("commit db") == """
      Batch 1: 6 accepted, 0 rejected. First-come validation would accept 6.

      Order:
        1. ana
        2. di
        3. ben
        4. cy
        5. ivy
        6. jo

      """
    expect output_of("show db")
      == "call/mara@1 07:00\ncall/noor@1 08:15\nsheet@1 Cy's draft\nweather@1 rain\n"
  })
}
