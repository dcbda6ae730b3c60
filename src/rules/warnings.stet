// What a report warns of, and in what order. A warning changes no figure, but it makes a payment
// need a reason.
import json { Json }
import ./bias { Bias }
import ./completion { CompleteVoyage }
import ./doubts { Acceptance, Code }
import ./report { Report }

pub data Warning { code: Text, reason: Text? }
pub Warning is Json { writes_null = true }

const bias_raises_payment = Warning { code: "bias_raises_payment", reason: none }
const earlier_voyage_open = Warning { code: "earlier_voyage_open", reason: none }

// Whether the vessel has an earlier voyage that's open, and not marked unreliable.
pub data History { has_open_voyage: Bool }

// `figures` is the voyage's report, and `acceptance` was kept at her closing. No payment rests on
// the vessel's history unless a parcel excludes a stage, so only then is `history` looked up.
pub fn list(
  voyage: CompleteVoyage,
  figures: Report,
  acceptance: Acceptance?,
  unreliable_because: Text?,
  history: History?,
) -> List<Warning> {
  require figures.receivers.size == voyage.parcels.size
  proved require (history is not none) == has_exclusion(figures)

  spec unbiased = Report(voyage, Bias {}, paid: []).receivers
  spec is_raised = figures.bias.factor is not none and any i in 0..unbiased.size {
    figures.receivers[i].payable_liters > unbiased[i].payable_liters
  }

  spec mark = Warning { code: "unreliable", reason: unreliable_because }
  claim result
    == doubts.codes_of(voyage).map(code => of_doubt(code, acceptance))
      + only_if(unreliable_because is not none, mark)
      + only_if(has_exclusion(figures) and is_raised, bias_raises_payment)
      + only_if(has_exclusion(figures) and history?.has_open_voyage == true, earlier_voyage_open)

  var listed = doubts.find(voyage).map(doubt => of_doubt(doubt.code(), acceptance))
  if unreliable_because is not none {
    listed.push(Warning { code: "unreliable", reason: unreliable_because })
  }

  if history is some(found) {
    if figures.bias.factor is not none and pays_more_than_unbiased(voyage, figures) {
      listed.push(bias_raises_payment)
    }

    if found.has_open_voyage { listed.push(earlier_voyage_open) }
  }

  listed
}

// An acceptance doesn't cover a doubt that wasn't yet looked for when she was closed.
fn of_doubt(code: Code, acceptance: Acceptance?) -> Warning {
  claim result.code == code.name
  claim result.reason
    == if doubts.is_accepted(code, acceptance) { acceptance?.reason } else { none }

  if acceptance is some(given) and given.accept.has(code) {
    return Warning { code: code.name, reason: given.reason }
  }

  Warning { code: code.name, reason: none }
}

fn pays_more_than_unbiased(voyage: CompleteVoyage, figures: Report) -> Bool {
  unbiased = Report(voyage, Bias {}, paid: []).receivers
  any i in 0..unbiased.size {
    figures.receivers[i].payable_liters > unbiased[i].payable_liters
  }
}

// ## Terms for the claims

spec fn has_exclusion(figures: Report) -> Bool {
  any item in figures.receivers { item.parcel.excluded_stages.size > 0 }
}

spec fn only_if(applies: Bool, warning: Warning) -> [Warning] {
  if applies { [warning] } else { [] }
}
