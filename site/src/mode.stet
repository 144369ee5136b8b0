// The person is either working the front or measuring the strip, and the pointer and some keys do
// different things in each mode. controls.stet does all that goes with a switch between them.

pub var is_measuring = false

pub fn set_measuring(is_on: Bool) { @is_measuring = is_on }
