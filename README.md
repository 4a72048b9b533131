# tremor

Watches a volcano's tremor stations, and pages when enough separate sites shake in the same window.
