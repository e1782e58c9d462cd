// `State.rules` proves that each change keeps the State valid, and this that it begins so.
part of state

pub proof fn new_state_is_valid() { claim State {}.is_valid() }
