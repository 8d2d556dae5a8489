// Why the mine's rules refuse a request. A refused request changes nothing.
pub type Refusal = unknown_stope | stope_exists
