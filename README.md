# Rover activity dictionary

An HTTP service where instrument teams define rover activities, and planners' sequences are checked
against those definitions. SPEC.md describes it.
