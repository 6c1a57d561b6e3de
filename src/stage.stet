// All that's needed to draw one rule's building, and whoever is in it.
import ./comparison { Comparison, Outcome }
import ./film { Film }
import ./group { Group }
import ./hotel { Hotel }
import ./layout { Layout, Spots }
import ./porter { Porter }
import ./posts
import ./route { Route }

pub data Stage {
  hotel: read Hotel,
  names: [Text],  // of the groups of guests
  outcome: read Outcome,
  layout: read Layout,
  film: Film,
  porters: List<Porter>,  // those who are drawn, by number
  spots: read Spots,
  routes: Map<Size, Route>,           // in the guests' cars
  service_routes: Map<Size, Route>?,  // in the service cars, if there are any
}

// `rule` is a position among the comparison's outcomes.
pub fn Stage.new(comparison: Comparison, rule: Size, layout: Layout, film: Film) -> Stage {
  outcome = comparison.outcomes[rule]
  times = comparison.hotel.times
  Stage {
    hotel: comparison.hotel,
    names: comparison.guests.names,
    outcome,
    layout,
    film,
    porters: posts.shown(outcome.porters_run(), comparison.hotel.porter_count()),
    spots: layout.spots[rule],
    routes: route.all_in(outcome.run.events, layout.bank(is_service: false), times),
    service_routes: outcome.service.map(
      run => route.all_in(run.events, layout.bank(is_service: true), times)
    ),
  }
}

pub fn Stage.guests_route(self, group: Group) -> read Route {
  @routes.get(group.id) else panic("every group rides")
}

pub fn Stage.porters_route(self, ride: Group) -> read Route {
  routes = @service_routes else @routes
  routes.get(ride.id) else panic("every ride is in the porters' run")
}
