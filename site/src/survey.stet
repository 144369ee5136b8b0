// The state of measuring.

pub var is_on = false

pub fn start() { @is_on = true }

pub fn stop() { @is_on = false }
