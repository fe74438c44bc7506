// What the two lines under the map say.
import ./app { App }
import ./survey { Refusal }

pub fn current(app: App) -> Text {
  match app.notice {
    some(:refused(refusal)) => explain(refusal)
    none => "Walk the ridges around all the land whose rain runs past the gauge."
  }
}

table explain(refusal: Refusal) -> Str {
  :edge_of_map       => "That's the edge of the map."
  :loop_is_closed    => "Your loop is closed, and the storm has judged it."
  :out_of_flags      => "Your bundle is empty. Pull up a flag, or walk back to the gauge and close the loop."
  :rope_is_tied_here => "The rope is already tied here. Walk on to plant the next flag."
  :no_flag_planted   => "You haven't planted a flag."
  :out_of_cups       => "You have no cups left. The heights around you show which way is down."
  :away_from_gauge   => "Walk back to the gauge (G) to close your loop."
  :too_few_flags     => "Plant at least two flags before you close your loop."
}
