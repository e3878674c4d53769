// A coach's screens go through everyone's jokes, so one account mustn't be able to bog them down.
pub const max_jokes = 300
