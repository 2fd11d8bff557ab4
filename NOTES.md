# Notes

## Open questions about the spec
- **Are the times running times or lap times?** The spec says both "lap times" and "stopwatch times at each wall". They're read as running times since the start, because one lost lap time would leave the finish unknown.
- **Should an implausible time be replaced?** It's kept and flagged, since swimmers touch at exactly the recorded time. So a doubtful finish still takes its place. The coach can change it to `?` to have it estimated.
- **What does a swimmer with no finishing time get?** An estimated time and no place. The others are placed as if that swimmer hadn't raced.
- **What's entered for a relay change?** The next swimmer's name and, if it was timed, the takeover: how long after the touch they left the block.
- **Disqualifications, swimmers who stop, and relay legs of different distances** aren't in the spec, and can't be entered.

## Rules that must always hold
1. A swimmer touches each wall at exactly the time that I recorded.
2. Nobody drifts backward within a length.
3. Equal finishing times share a place, and a faster time always beats a slower one.
4. An estimated time is marked wherever I see it, and a recorded time is never shown as an estimate.
5. An estimate never wins a place, costs anyone a place or breaks the record.
6. A time that can't be right is pointed out to me, and never silently changed.
