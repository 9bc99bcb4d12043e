// A proof's lists can be of any size, but those of code can't. So a spec function has to check this
// before it hands a list or a position to code. No real text comes near it.

// The most items that Stet's lists can hold.
pub const max_list_size = 1 << 48
