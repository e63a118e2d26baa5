// How a command fails.

pub data Failure { exit_code: u8, message: Text }

pub const invalid_input: u8 = 1
pub const cant_start: u8 = 2
pub const cant_write: u8 = 3
