# Notes

## Open questions
- **Is midnight UTC?** The spec names no time zone. Times are taken as Unix seconds, and a week as
  seven UTC days from any date. A station that bills by local days would need a zone.
- **Is a pass short if only the week's edge makes it so?** It's flagged, since it's judged by what's
  left of it in this week, though it may have been long enough to use.
- **Do short passes count in the totals?** They do: the spec only asks to flag them.
- **Do two satellites that are in view at once both count?** They do, though one antenna can't serve
  both. So there's no total over all satellites, which would look like antenna time and not be.

## Rules that must always hold
1. A satellite's pass durations add up exactly to its weekly total, and so do its daily totals.
2. No second of a satellite is counted twice, however its passes overlap.
3. No counted second falls inside an outage or outside the week.
4. No second is lost: every other second that a satellite was in view is counted for it, and no
   second that it wasn't.
5. Each second counts on the day that it falls in, so a pass that crosses midnight is split between
   the two days.
6. A pass is flagged if it's shorter than the minimum, and only then.
