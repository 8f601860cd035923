# These two can't both stand.
coating = zinc
containment = no
