# Rehearsal Cue Dispatcher

A UDP server that relays Open Sound Control 1.0 cues to the displays on music stands.
