import ./values { Reason }

// Why the mine's rules refuse a request. A refused request changes nothing.
pub type Refusal =
  | unknown_stope
  | unknown_point
  | unknown_model
  | stope_exists
  | point_exists
  | closed(Reason)
  | no_closure
  | too_many_closures
  | no_report
  | already_struck
  | maybe_corrected(entry: Size)  // That CORRECT may have taken the report back.
  | over_draw(left: Int)          // in kilograms
  | over_quota(left: Int)
  | below_zero(drawn: Int)
  | point_below_zero(drawn: Int)
  | below_drawn(drawn: Int)  // The new allowance would be less than what has been drawn.
  | already_counted          // The same request was accepted earlier.
  | ticket_used              // Another request was accepted under this ticket.

// The word for it in a reply and in the log.
pub fn Refusal.code(self) -> Str {
  match self {
    :unknown_stope => "unknown_stope"
    :unknown_point => "unknown_point"
    :unknown_model => "unknown_model"
    :stope_exists => "stope_exists"
    :point_exists => "point_exists"
    :closed(_) => "closed"
    :no_closure => "no_closure"
    :too_many_closures => "too_many_closures"
    :no_report => "no_report"
    :already_struck => "already_struck"
    :maybe_corrected(_) => "maybe_corrected"
    :over_draw(_) => "over_draw"
    :over_quota(_) => "over_quota"
    :below_zero(_) => "below_zero"
    :point_below_zero(_) => "point_below_zero"
    :below_drawn(_) => "below_drawn"
    :already_counted => "already_counted"
    :ticket_used => "ticket_used"
  }
}

// `earlier` is what was accepted under the request's ticket, if anything was. It's inline so that
// its callers' proofs see their own test.
pub inline fn check_is_new<T>(earlier: read T?, is_same_request: fn(T) -> Bool) fails Refusal {
  accepted = earlier else return
  fail if is_same_request(accepted) { Refusal.already_counted } else { Refusal.ticket_used }
}
