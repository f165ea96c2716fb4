const max_name_size = 128

// The name of a session, a method, a field, an expectation or a signal.
pub type Name = Text where 1 <= it.size <= max_name_size
