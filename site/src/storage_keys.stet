// Where the browser keeps the kitchen. Both are written out, so that stet check notices a new key,
// which would hide all that's been saved.
pub const kitchen_key = "kitchen"

// A slot copies a text that it couldn't read to its own key, with ".unread" added.
pub const unread_key = "kitchen.unread"
