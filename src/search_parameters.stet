// A search's query. Most filters have this catalog's own name, and the FDSN standard's too.
import error
import server/http
import ./estimate { Depth, Latitude, Longitude, Magnitude, OriginTime }
import ./paging { PageSize }
import ./search { Order, Search, Sought }
import ./search_time { SearchTime }
import ./state { Name }

table OrderBy | order: Order {
  time        | :newest
  time_asc    | :oldest
}

OrderBy is http.Query { time_asc as "time-asc" }

// Each name has a field of its own, so that a bad value is refused under the name that was sent.
pub data Parameters is http.Query {
  start: SearchTime?,
  starttime: SearchTime?,
  end: SearchTime?,
  endtime: SearchTime?,
  min_latitude: Latitude?,
  minlatitude: Latitude?,
  minlat: Latitude?,
  max_latitude: Latitude?,
  maxlatitude: Latitude?,
  maxlat: Latitude?,
  min_longitude: Longitude?,
  minlongitude: Longitude?,
  minlon: Longitude?,
  max_longitude: Longitude?,
  maxlongitude: Longitude?,
  maxlon: Longitude?,
  min_depth_km: Depth?,
  mindepth: Depth?,
  max_depth_km: Depth?,
  maxdepth: Depth?,
  min_magnitude: Magnitude?,
  minmagnitude: Magnitude?,
  minmag: Magnitude?,
  max_magnitude: Magnitude?,
  maxmagnitude: Magnitude?,
  maxmag: Magnitude?,
  network: Name?,
  status: Sought?,
  order: Order?,
  orderby: OrderBy?,
  cursor: Text = "",
  limit: PageSize?,
}

// A filter's value, given what was sent under each of its names. A second value is refused, since
// one of the two would be ignored.
fn one_of<T: Plain>(sent: [(Str, T?)]) -> T? {
  claim fails == (sent.count(each => each.1 is not none) > 1)
  claim if succeeds {
    every (_, value) in sent { value is none or identical(value, result) }
  }

  claim if succeeds { (result is none) == sent.all(each => each.1 is none) }

  var found: T? = none
  for (name, value) in sent {
    if value is none { continue }
    if found is not none {
      fail error.with_field(error.bad_request("was also sent under another name"), name)
    }

    found = value
  }

  found
}

// No value that was sent is ignored, and the filter has none that wasn't sent.
spec fn is_as_sent<T: Plain>(filter: T?, sent: [T?]) -> Bool {
  (every value in sent { value is none or identical(value, filter) })
    and (any value in sent { identical(value, filter) })
}

pub fn Parameters.search(self) -> Search {
  claim if succeeds {
    is_as_sent(result.start, [@start?.moment, @starttime?.moment])
      and is_as_sent(result.min_latitude, [@min_latitude, @minlatitude, @minlat])
      and is_as_sent(result.max_latitude, [@max_latitude, @maxlatitude, @maxlat])
      and is_as_sent(result.min_longitude, [@min_longitude, @minlongitude, @minlon])
      and is_as_sent(result.max_longitude, [@max_longitude, @maxlongitude, @maxlon])
      and is_as_sent(result.min_depth_km, [@min_depth_km, @mindepth])
      and is_as_sent(result.max_depth_km, [@max_depth_km, @maxdepth])
      and is_as_sent(result.min_magnitude, [@min_magnitude, @minmagnitude, @minmag])
      and is_as_sent(result.max_magnitude, [@max_magnitude, @maxmagnitude, @maxmag])
      and is_as_sent(result.order, [@order, @orderby?.order])
      and (result.network, result.status) == (@network, @status)
      and (result.cursor, result.limit) == (@cursor, @limit)
  }

  // A quake is too late just if it's at or after `end`, or after `endtime`.
  claim if succeeds {
    every quake: OriginTime {
      (result.end is some(bound) and quake >= bound)
        == ((@end is some(end) and quake >= end.moment)
          or (@endtime is some(last) and quake > last.moment))
    }
  }

  // `endtime` is included and `end` isn't. Times are whole microseconds, so this adds no other.
  after_endtime = @endtime.map(last => last.moment + 1us)

  Search {
    start: one_of([("start", @start?.moment), ("starttime", @starttime?.moment)]),
    end: one_of([("end", @end?.moment), ("endtime", after_endtime)]),
    min_latitude: one_of([
      ("min_latitude", @min_latitude),
      ("minlatitude", @minlatitude),
      ("minlat", @minlat),
    ]),
    max_latitude: one_of([
      ("max_latitude", @max_latitude),
      ("maxlatitude", @maxlatitude),
      ("maxlat", @maxlat),
    ]),
    min_longitude: one_of([
      ("min_longitude", @min_longitude),
      ("minlongitude", @minlongitude),
      ("minlon", @minlon),
    ]),
    max_longitude: one_of([
      ("max_longitude", @max_longitude),
      ("maxlongitude", @maxlongitude),
      ("maxlon", @maxlon),
    ]),
    min_depth_km: one_of([("min_depth_km", @min_depth_km), ("mindepth", @mindepth)]),
    max_depth_km: one_of([("max_depth_km", @max_depth_km), ("maxdepth", @maxdepth)]),
    min_magnitude: one_of([
      ("min_magnitude", @min_magnitude),
      ("minmagnitude", @minmagnitude),
      ("minmag", @minmag),
    ]),
    max_magnitude: one_of([
      ("max_magnitude", @max_magnitude),
      ("maxmagnitude", @maxmagnitude),
      ("maxmag", @maxmag),
    ]),
    network: @network,
    status: @status,
    order: one_of([("order", @order), ("orderby", @orderby?.order)]),
    cursor: @cursor,
    limit: @limit,
  }
}
