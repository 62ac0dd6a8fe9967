// Why an order can't be carried out, and what can befall one later.

pub table Refusal | message: Str {
  game_over       | "The game is over."
  in_water        | "That has to go on dry land."
  on_lava         | "No crew can work on molten lava."
  on_home         | "There's a home there."
  on_vent         | "Nothing can plug a vent."
  high_enough     | "A barrier can't go any higher."
  nothing_there   | "There's no order here to take back."
}

pub table Setback | message: Str {
  home_burned     | "Lava has taken a home."
  site_overrun    | "Lava got to a barrier before the bulldozer."
}
