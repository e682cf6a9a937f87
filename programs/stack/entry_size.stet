// test/threads.sh replaces this file to try wider entries, so keep everything else out of it.

// This is the size of a logbook's entry.
pub const bytes = 88
