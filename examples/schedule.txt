# Tomorrow's schedule as it stands. None of these records exists yet.
transaction schedule
  write scene/12 09:00 on the rooftop
  write scene/14 14:00 in the diner
  write cast/mara called at 07:30
  write location/rooftop open from 08:00
  write location/diner open all day
end
