# Surtitles for Wandering Actors

A TCP server that divides a translated play into captions, and cues them during a performance.
