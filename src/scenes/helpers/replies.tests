// Short ways to read and check what the server replies.
import server/scenarios { Reply }

pub fn expect_refusal(reply: Reply, status: Int, code: Str) {
  expect reply.status() == status and reply.text_at("code") == code
}

pub fn ids(page: Reply) -> List<Int> {
  List.filled_by(page.int_at("items.size"), i => page.int_at("items.{i}.id"))
}

pub fn evidence_ids(reply: Reply, at: Str) -> List<Int> {
  List.filled_by(reply.int_at("{at}.size"), i => reply.int_at("{at}.{i}.voyage_id"))
}

pub fn warning_codes(report: Reply) -> List<Text> {
  List.filled_by(report.int_at("warnings.size"), i => report.text_at("warnings.{i}.code"))
}

pub fn payable(report: Reply) -> List<Int> {
  List.filled_by(
    report.int_at("receivers.size"),
    i => report.int_at("receivers.{i}.payable_liters"),
  )
}

// What's excluded for the receiver who's listed at `index`, and what's payable.
pub fn excluded_and_payable(report: Reply, index: Int = 0) -> (Int, Int) {
  (report.int_at("receivers.{index}.excluded_liters"), payable(report)[index])
}

// What's payable to the receiver who's listed at `index`, what they've been paid, and the balance.
pub fn payable_paid_balance(report: Reply, index: Int = 0) -> (Int, Int, Int) {
  at = "receivers.{index}"
  (
    report.int_at("{at}.payable_liters"),
    report.int_at("{at}.paid_liters"),
    report.int_at("{at}.balance_liters"),
  )
}
