// All that's needed to draw one rule's building, and whoever is in it.
import ./comparison { Comparison, Outcome }
import ./film { Film }
import ./hotel { Hotel }
import ./layout { Layout, Spots }
import ./porter { Porter }
import ./posts

pub data Stage {
  hotel: read Hotel,
  names: [Text],  // of the groups of guests
  outcome: read Outcome,
  layout: read Layout,
  film: Film,
  porters: List<Porter>,  // those who are drawn, by number
  spots: read Spots,
}

// `rule` is a position among the comparison's outcomes.
pub fn Stage.new(comparison: Comparison, rule: Size, layout: Layout, film: Film) -> Stage {
  outcome = comparison.outcomes[rule]
  Stage {
    hotel: comparison.hotel,
    names: comparison.guests.names,
    outcome,
    layout,
    film,
    porters: posts.shown(outcome.porters_run(), comparison.hotel.porters.count),
    spots: layout.spots[rule],
  }
}
