// Warns where what's payable leans on the vessel's other voyages. These warnings follow all others.
import ./bias { Bias }
import ./completion { CompleteVoyage }
import ./doubts { Warning }
import ./report { Report }

const bias_raises_payment = Warning { code: "bias_raises_payment", reason: none }
const earlier_voyage_open = Warning { code: "earlier_voyage_open", reason: none }

// `figures` is the voyage's report. `follows_open` says whether her vessel has an earlier voyage
// that's open, and not marked unreliable.
pub fn warnings(voyage: CompleteVoyage, figures: Report, follows_open: Bool) -> List<Warning> {
  require figures.receivers.size == voyage.parcels.size

  spec unbiased = Report(voyage, Bias {}, paid: []).receivers
  spec has_exclusion = any item in figures.receivers { item.parcel.excluded_stages.size > 0 }
  spec is_raised = has_exclusion and figures.bias.factor is not none and any i in 0..unbiased.size {
    figures.receivers[i].payable_liters > unbiased[i].payable_liters
  }

  claim result
    == only_if(is_raised, bias_raises_payment)
      + only_if(has_exclusion and follows_open, earlier_voyage_open)

  var listed = List<Warning>()
  if not figures.rests_on_history() { return listed }

  if figures.bias.factor is not none and pays_more_than_unbiased(voyage, figures) {
    listed.push(bias_raises_payment)
  }

  if follows_open { listed.push(earlier_voyage_open) }
  listed
}

fn pays_more_than_unbiased(voyage: CompleteVoyage, figures: Report) -> Bool {
  unbiased = Report(voyage, Bias {}, paid: []).receivers
  any i in 0..unbiased.size {
    figures.receivers[i].payable_liters > unbiased[i].payable_liters
  }
}

spec fn only_if(applies: Bool, warning: Warning) -> [Warning] {
  if applies { [warning] } else { [] }
}
