// What the routes have in common.
import json { Json }
import sql { Row }

// The reply to a request that creates something.
pub data Added is Json, Row { id: Int }
