// Claims staff close a voyage once all of its surveys are in. That freezes its terms and readings,
// and adds it to the vessel's history. To correct it, they reopen it.
import server/db { Tx }
import server/http
import server/verbs { Verbs }
import ./access { ClaimsStaff }
import ./api
import ./port_calls
import ./refusals
import ./rules/completion { CompleteVoyage, Gap }
import ./rules/doubts { Acceptance }
import ./voyages { Voyage }

pub fn add_routes(edit router: http.Router<Text>) {
  router.with_errors(refusals.respond, explained => {
    explained.with(
      api.whole_voyage_limits(),
      group => group.change("POST /voyages/:id/close", close),
    )
  })

  router.change("POST /voyages/:id/reopen", reopen)
}

// Fails with a Gap or a Flaw.
pub fn load_complete(edit tx: Tx, voyage: Voyage) -> CompleteVoyage {
  surveys = port_calls.surveys_of(edit tx, voyage.id)
  factors = voyage.factors(edit tx)
  completion.check_voyage(surveys, factors, voyage.parcels(edit tx))
}

fn close(staff: ClaimsStaff, edit tx: Tx, id: Int, body: http.Body, sent: http.Later<Acceptance>) {
  claim if succeeds { doubts.check_accepted returned _ }

  acceptance: Acceptance? = if body.bytes.is_empty() { none } else { sent.read() }
  voyage = voyages.get_open(edit tx, id)
  complete = refusals.explain(() => load_complete(edit tx, voyage))
  kept = refusals.explain(() => doubts.check_accepted(complete, acceptance))
  tx.must_change("""
    update {access.voyages_to_edit(staff)}
    set is_closed = true, ship_loaded_liters = {complete.ship_loaded()},
      shore_loaded_liters = {complete.shore_loaded()}, accepted_because = {kept?.reason},
      accepted_doubts = {kept?.accept else []}::text[]
    where id = {id}
    """)
}

fn reopen(staff: ClaimsStaff, edit tx: Tx, id: Int) {
  tx.must_change("""
    update {access.voyages_to_edit(staff)}
    set is_closed = false, ship_loaded_liters = null, shore_loaded_liters = null,
      accepted_because = null, accepted_doubts = null
    where id = {id}
    """)
}
