// What the routes have in common.
import json { Json }
import sql { Row }
import server/owned

// The reply to a request that creates something.
pub data Added is Json, Row { id: Int }

pub data Named is Json, Row { id: Int, name: Text }

// Reads a list's `after` and `limit` from the query string.
pub type Paging = owned.Wanted<100>
