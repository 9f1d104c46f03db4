# Ana and Ben each listed the diner's bookings, and found 14:00 free.
transaction ana
  scan booking/diner/@0:0
  write booking/diner/14/scene-20 the proposal
end

transaction ben
  scan booking/diner/@0:0
  write booking/diner/14/scene-21 the robbery
end

# Cy relies on 16:00 alone.
transaction cy
  scan booking/diner/16/@0:0
  write booking/diner/16/scene-22 the getaway
end
