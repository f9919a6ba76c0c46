# Notes

## Open questions
- **What if a calendar limit can't be met?** Days pass even when no bay is free. The train is then
  stood down: it doesn't move until it's inspected, the plan names it, and the exit code is 1.
- **Does a heavy inspection count as a light one too?** The spec says "only after the matching
  inspection", so it doesn't.
- **When do empty runs happen?** A duty starts where its train spent the night, so they're made in
  the evening, after the day's work. The spec has no times of day, so a run of any length fits.
- **Do limits differ by class of train?** The spec doesn't say so. Every train needs every inspection.

## Rules that must always hold
1. Each duty gets one train of a class that suits it, or is reported as uncovered.
2. A train starts its day's work where it spent the night.
3. No train runs past a distance limit or a calendar limit, even empty.
4. A counter is reset only when its own inspection has been done in full, at the workshop.
5. The workshop never holds more trains than it has bays that day.
6. No duty or empty run leaves a train with too few kilometres to reach the workshop.
