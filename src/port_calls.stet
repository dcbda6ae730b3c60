// Surveyors enter the readings of each port call. They may arrive in any order.
import error
import json { Json }
import sql { Row }
import server/db { Tx }
import server/http { SignedIn }
import server/verbs { Verbs }
import ./access
import ./refusals
import ./rules/completion { Gap, NumberedSurvey }
import ./rules/survey { Flaw, Survey }
import ./voyages

pub fn add_routes(edit router: http.Router<Text>) {
  router.change("PUT /voyages/:id/calls/:number", enter_survey)
  router.change("DELETE /voyages/:id/calls/:number", remove_survey)
  router.query("GET /voyages/:id/calls", list_calls)
  router.query("GET /voyages/:id/calls/:number", show_survey)
}

const max_calls = 50

data SurveyRow is Row { number: Int, survey: json.AsText<Survey> }

pub fn surveys_of(edit tx: Tx, voyage_id: Int) -> List<NumberedSurvey> {
  rows = tx.all<SurveyRow>(
    "select * from {access.port_calls()} where voyage_id = {voyage_id} order by number"
  )
  rows.map(row => NumberedSurvey { number: row.number, survey: row.survey.value })
}

fn enter_survey(caller: SignedIn<Text>, edit tx: Tx, id: Int, number: Int, survey: Survey) {
  voyage = voyages.get_open(edit tx, id)
  if not 1 <= number <= max_calls {
    fail error.bad_request("calls are numbered from 1 to {max_calls}")
  }

  factors = voyage.factors(edit tx)
  parcels = voyage.parcels(edit tx)
  entered = NumberedSurvey { number, survey }
  _ = refusals.explain(() => completion.check_call(entered, factors, parcels))

  tx.execute("""
    insert into {access.port_calls_to_edit(caller)} (voyage_id, number, survey, entered_by, entered_at)
    values ({id}, {number}, {json.AsText(survey)}, {access.account_id(caller)}, now())
    on conflict (voyage_id, number) do update
    set survey = excluded.survey, entered_by = excluded.entered_by, entered_at = excluded.entered_at
    """)
}

fn remove_survey(caller: SignedIn<Text>, edit tx: Tx, id: Int, number: Int) {
  voyage = voyages.get_open(edit tx, id)
  calls = access.port_calls_to_edit(caller)
  tx.must_change("delete from {calls} where voyage_id = {voyage.id} and number = {number}")
}

data EnteredCall is Row { number: Int, port: Text, kind: Text, entered_by: Int, entered_at: Moment }
data CallList is Json { items: List<EnteredCall> }

fn list_calls(_: SignedIn<Text>, edit tx: Tx, id: Int) -> CallList {
  voyage = voyages.get(edit tx, id)
  items = tx.all<EnteredCall>("""
    select number, survey ->> 'port' as port, survey ->> 'kind' as kind, entered_by, entered_at
    from {access.port_calls()} where voyage_id = {voyage.id} order by number
    """)
  CallList { items }
}

fn show_survey(_: SignedIn<Text>, edit tx: Tx, id: Int, number: Int) -> Survey {
  row = tx.one<SurveyRow>(
    "select * from {access.port_calls()} where voyage_id = {id} and number = {number}"
  )
  error.found(row).survey.value
}
