# Family Story Whispers

A party game server that passes stories between players with fewer words allowed each time, then
traces which relative lost or invented each detail.
