// Books a week's merged passes on one antenna.

pub module

must be proved
must only panic explicitly

// A satellite's place in the queue for the antenna. 1 goes first.
pub type Priority = Int where it >= 1
