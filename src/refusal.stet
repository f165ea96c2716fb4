import json { Json }

pub type Code = bad_message | bad_script | circle | name_taken | no_such_session | full

// Why the server won't do what a message asks. The code is for programs, and the message for
// people.
pub data Refusal is Json { code: Code, message: Text }
