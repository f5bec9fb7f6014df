// Turns raw terminal input into keys, mouse actions, pastes and status replies.

must not panic
