// The fields for the start and the deadline.
