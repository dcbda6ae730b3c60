// What the routes have in common.
import json { Json }
import sql { Row }
import server/http
import server/owned

// The reply to a request that creates something.
pub data Added is Json, Row { id: Int }

pub data Named is Json, Row { id: Int, name: Text }

// Reads a list's `after` and `limit` from the query string.
pub type Paging = owned.Wanted<100>

// For a route that reads all of a voyage's surveys. The largest voyage comes close to the usual
// limit on CPU time.
pub fn whole_voyage_limits() -> http.Options { http.Options { cpu: 5s } }
