// The exit codes other than 0.

// The command ran, but the rotation, the release or the retirement isn't done.
pub const unfinished: u8 = 1

// There's a mistake in the command or the setup, or another run in the folder.
pub const bad_setup: u8 = 2

// state/ or the output failed. A command just passes such a failure on, and main exits with this.
pub const io_failed: u8 = 3
