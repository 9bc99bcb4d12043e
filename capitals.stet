// Learns how words are capitalized from well-written samples, and restores the case of text that
// arrived in all capitals or all lowercase.

pub module
