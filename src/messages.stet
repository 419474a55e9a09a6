// What the program says on standard error, where each line begins with its name.
import cli
import io

// Without this type, it would be put in quotes at the start of a line.
pub const program: Literal = "light-the-shop"

pub fn warn(message: LogLine) { Log.line("{program}: warning: {message}") }

// Returns the exit code, for main to return.
pub fn give_up(exit_code: u8, message: LogLine) -> u8 {
  io.report(exit_code, "{program}: {message}")
}

// For options that don't go together. It returns the exit code of any wrong option.
pub fn refuse(reason: LogLine) -> u8 { cli.report(cli.invalid(program, reason)) }
