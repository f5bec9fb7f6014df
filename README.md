# keystroke
A library for C that turns raw terminal input into keys, mouse actions, pastes and status replies.
