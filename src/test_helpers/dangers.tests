// Lists what a forecast says that the player's crews will lose.
import ../forecast { Forecast }
import ../game { Game }
import ../grid { Tile }
import ./queue { site_of_each_job }

// The nozzles whose hose will be cut back or lost.
pub fn cut_nozzles(forecast: Forecast, game: Game) -> List<Tile> {
  coming = forecast.all_events()
  game.hoses.lines.map(hose => hose.nozzle()).filter(tile => coming.has(:hose_cut(tile)))
}

// The sites that lava will overrun before all of their orders are done.
pub fn overrun_sites(forecast: Forecast, game: Game) -> List<Tile> {
  coming = forecast.all_events()
  Set.of(site_of_each_job(game.bulldozer)).keys().filter(tile => coming.has(:site_overrun(tile)))
}
