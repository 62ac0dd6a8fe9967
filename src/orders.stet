// Why an order can't be carried out, and what can befall one later.

pub table Refusal | message: Str {
  game_over       | "The game is over."
  in_water        | "That has to go on dry land."
  on_lava         | "No crew can work on molten lava."
  on_home         | "There's a home there."
  on_vent         | "Nothing can plug a vent."
  high_enough     | "A barrier can't go any higher."
  coming_down     | "That barrier is coming down."
  buried          | "Lava has hardened over that barrier."
  has_nozzle      | "A hose already ends there."
  no_way_to_shore | "Lava cuts that off from the shore."
  out_of_hose     | "Not enough hose. Take one up with x."
  no_hose         | "A pump needs a hose. Lay one with h."
  out_of_pumps    | "Every pump is busy. Free one with p."
  nothing_there   | "There's no hose or order there."
}

pub table Setback | message: Str {
  home_burned     | "Lava has taken a home."
  hose_burned     | "Lava has burned a hose short."
  hose_lost       | "A hose is lost."
  pump_freed      | "A hose is lost. Its pump is free."
  site_overrun    | "Lava has overrun a barrier site."
}
