// An invented story to try the page on. Its author uses "resaca", which is both an undertow and a
// hangover, seven times, and its translator has rendered that in four ways.
pub const title = "The Last Ferry"
pub const original: Str = embed "original.txt"
pub const proofs: Str = embed "proofs.txt"
