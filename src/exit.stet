// The command's exit codes, and its messages on standard error.
import io
import system

pub const no_train: u8 = 1
pub const bad_usage: u8 = 2
pub const failed_recheck: u8 = 3
pub const stopped_early: u8 = 4

pub fn complain(exit_code: u8, message: Str) -> u8 {
  io.report(exit_code, "orrery: {system.unquoted_line(message)}")
}

pub fn warn(message: Str) { _ = complain(0, message) }
