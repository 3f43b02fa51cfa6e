"""The Python side of old_module.stet: turns its records into what legacy/seating.py takes."""

import seating


def walking_distances(zone_count, walkways):
    return seating.walking_distances(
        zone_count, [(walkway.first, walkway.second, walkway.meters) for walkway in walkways]
    )
