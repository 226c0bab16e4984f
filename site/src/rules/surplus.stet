import ./grid { Cell }

// A cell of a drip or a stray, and how much of its lead is to be left there once it's cleared.
pub data Surplus { cell: Cell, left_over: u16 }
