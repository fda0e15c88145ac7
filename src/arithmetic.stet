// Stops a call whose arithmetic has gone wrong.

// The limits on masses and settings are meant to keep every number far from overflowing or
// vanishing, but that's only tested. So this is the one panic that the claims allow. Every other
// one in the library is proved never to happen.
pub fn arithmetic_broke(what: Str) -> never { panic("{what}") }
