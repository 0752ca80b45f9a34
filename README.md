# Domino Night Partners

A full-screen terminal program for the organizer of a domino club. SPEC.md says what it's for.

    stet build    # writes tmp/main
