# The assistant directors' changes, in the order that they arrive.
transaction ana-diner-closes
  read location/diner@1
  write location/diner open until 16:00
end

transaction ben-scene-14-earlier
  read location/diner@1
  read scene/14@1
  write scene/14 13:00 in the diner
end

# These two each rely on what the other changes.
transaction cy-mara-later
  read scene/12@1
  write cast/mara called at 08:30
end

transaction di-scene-12-earlier priority 1
  read cast/mara@1
  write scene/12 08:00 on the rooftop
end

# Eli looked before the rooftop was booked.
transaction eli-books-rooftop
  read location/rooftop@0
  write location/rooftop open from 10:00
end
