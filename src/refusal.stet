import ./values { Reason }

// Why the mine's rules refuse a request. A refused request changes nothing.
pub type Refusal =
  | unknown_stope
  | unknown_point
  | unknown_model
  | stope_exists
  | point_exists
  | closed(Reason)
  | over_draw(left: Int)  // in kilograms
  | below_zero(drawn: Int)
  | below_drawn(drawn: Int)  // The new allowance would be less than what has been drawn.
  | already_counted          // The same request was accepted earlier.
  | ticket_used              // Another request was accepted under this ticket.
