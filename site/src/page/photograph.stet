// Whether the visitor is looking at the photograph, in place of the table.

pub var is_open = false

pub fn toggle() { @is_open = not @is_open }
pub fn close() { @is_open = false }
