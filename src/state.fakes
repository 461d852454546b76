// The data of a new server, for other modules' tests.
pub fn empty_state() -> State { State {} }
