// The answer to how fast a link has to be. The needed speed and the keep-up speed are each one of
// these, and limit.stet and keep_up.stet say which speeds will do for them.

// The least multiple of the step that will do. It's impossible if no such speed fits in an Int.
pub type Need = no_limit | impossible | speed(Int)
