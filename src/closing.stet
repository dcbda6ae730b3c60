// Claims staff close a voyage once all of its surveys are in. That freezes its terms and readings,
// and adds it to the vessel's history. To correct it, they reopen it. Their acceptance of its
// doubts is stored, read and dropped here too.
import server/db { Tx }
import server/http
import server/verbs { Verbs }
import ./access { ClaimsStaff }
import ./api
import ./port_calls
import ./refusals
import ./rules/completion { CompleteVoyage, Gap }
import ./rules/doubts { Acceptance, Code }
import ./voyages { Voyage }

pub fn add_routes(edit router: http.Router<Text>) {
  router.with_errors(refusals.respond, explained => {
    explained.with(
      api.whole_voyage_limits(),
      group => group.change("POST /voyages/:id/close", close),
    )
  })

  router.change("POST /voyages/:id/reopen", reopen)
}

// Fails with a Gap or a Flaw.
pub fn load_complete(edit tx: Tx, voyage: Voyage) -> CompleteVoyage {
  surveys = port_calls.surveys_of(edit tx, voyage.id)
  factors = voyage.factors(edit tx)
  completion.check_voyage(surveys, factors, voyage.parcels(edit tx))
}

fn close(staff: ClaimsStaff, edit tx: Tx, id: Int, body: http.Body, sent: http.Later<Acceptance>) {
  claim if succeeds { doubts.check_accepted returned _ }

  // The body is optional, so it's only read as JSON if there is one.
  acceptance: Acceptance? = if body.bytes.is_empty() { none } else { sent.read() }
  voyage = voyages.get_open(edit tx, id)
  complete = refusals.explain(() => load_complete(edit tx, voyage))
  kept = refusals.explain(() => doubts.check_accepted(complete, acceptance))

  // If she has no doubt, nothing is kept, so the reason is null and the list is empty.
  tx.must_change("""
    update {access.voyages_to_edit(staff)}
    set is_closed = true, ship_loaded_liters = {complete.ship_loaded()},
      shore_loaded_liters = {complete.shore_loaded()}, accepted_because = {kept?.reason},
      accepted_doubts = {kept?.accept else []}::text[]
    where id = {id}
    """)
}

// Older builds stored an acceptance's reason without its codes. They looked for just these doubts,
// and closed a voyage only if each of hers was accepted. Never add a newer doubt here, or an old
// reason would be shown for something that nobody accepted.
const doubts_before_codes_were_stored: List<Code> = [
  :repeated_readings,
  :cargo_left_aboard,
  :bills_differ_from_loaded,
]

// What was accepted when the voyage was closed. It isn't a field of Voyage, since surveyors see
// those and this belongs to the report.
pub fn acceptance_of(edit tx: Tx, voyage_id: Int) -> Acceptance? {
  tx.one<Acceptance>("""
    select accepted_because as reason,
      coalesce(accepted_doubts, array[{doubts_before_codes_were_stored}]) as accept
    from {access.voyages()} where id = {voyage_id} and accepted_because is not null
    """)
}

fn reopen(staff: ClaimsStaff, edit tx: Tx, id: Int) {
  tx.must_change("""
    update {access.voyages_to_edit(staff)}
    set is_closed = false, ship_loaded_liters = null, shore_loaded_liters = null,
      accepted_because = null, accepted_doubts = null
    where id = {id}
    """)
}
