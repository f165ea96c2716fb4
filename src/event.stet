// Something that happens in a run. It refers to an expectation by its index.
pub type Event = called(Int) | replied(Int)
