// A run's report.
import ./diff { Diff }

pub data Report { diff: Diff }
