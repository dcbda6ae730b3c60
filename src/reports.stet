// A voyage's report, and a vessel's bias. Each is worked out when it's asked for, so marking a
// voyage unreliable takes effect at once. Only a settled claim keeps a copy of a report.
import error
import format
import json { Json }
import time { Date }
import server/db { Tx }
import server/http
import server/verbs { Verbs }
import ./access { ClaimsStaff }
import ./api { Named }
import ./closing
import ./refusals
import ./rules/bias { Bias, PastVoyage }
import ./rules/report { Paid, Report }
import ./rules/warnings { History, Warning }
import ./voyages { Voyage }

pub fn add_routes(edit router: http.Router<Text>) {
  router.with(
    api.whole_voyage_limits(),
    group => group.query("GET /voyages/:id/report", show_report),
  )
  router.query("GET /vessels/:id/bias", show_bias)
}

// The Report is made without the acceptance, so that accepting a doubt can't change a figure.
pub data WarnedReport { warnings: List<Warning>, report: format.Flat<Report> }
pub WarnedReport is Json

fn show_report(staff: ClaimsStaff, edit tx: Tx, id: Int) -> WarnedReport {
  report_of(staff, edit tx, voyages.get(edit tx, id))
}

pub fn report_of(staff: ClaimsStaff, edit tx: Tx, voyage: Voyage) -> WarnedReport {
  if not voyage.is_closed {
    fail error.conflict("the voyage isn't closed", code: "voyage_open")
  }

  ship_bias = bias_of(edit tx, voyage.vessel_id, before: voyage.started_on)
  complete = refusals.explain(() => closing.load_complete(edit tx, voyage))
  figures = Report(complete, ship_bias, paid_on(staff, edit tx, voyage.id))
  history = if figures.rests_on_history() { some(history_before(edit tx, voyage)) } else { none }
  acceptance = closing.acceptance_of(edit tx, voyage.id)
  WarnedReport {
    warnings: warnings.list(complete, figures, acceptance, voyage.unreliable_because, history),
    report: format.Flat(figures),
  }
}

fn history_before(edit tx: Tx, voyage: Voyage) -> History {
  earlier = tx.one<Int>("""
    select id from {access.voyages()}
    where vessel_id = {voyage.vessel_id} and started_on < {voyage.started_on}
      and not is_closed and unreliable_because is null
    order by started_on, id limit 1
    """)
  History { has_open_voyage: earlier is not none }
}

fn paid_on(staff: ClaimsStaff, edit tx: Tx, voyage_id: Int) -> List<Paid> {
  tx.all<Paid>("""
    select receiver, coalesce(sum(paid_liters), 0)::bigint as liters from {access.claims(staff)}
    where voyage_id = {voyage_id} and status = 'settled' group by receiver
    """)
}

fn show_bias(_: ClaimsStaff, edit tx: Tx, id: Int) -> Bias {
  vessel = error.found(tx.find<Named>(access.vessels(), id))
  bias_of(edit tx, vessel.id, before: none)
}

// This reads the unreliable voyages too, since Bias.from_history is proved to leave them out.
fn bias_of(edit tx: Tx, vessel_id: Int, before: Date?) -> Bias {
  var closed = access.voyages().where("vessel_id = {vessel_id} and is_closed")
  if before is some(day) { closed = closed.where("started_on < {day}") }

  Bias.from_history(tx.all<PastVoyage>("""
    select id, ship_loaded_liters as ship_liters, shore_loaded_liters as shore_liters,
      unreliable_because is null as is_reliable
    from {closed} where ship_loaded_liters is not null and shore_loaded_liters is not null
    order by started_on desc, id desc
    """))
}
