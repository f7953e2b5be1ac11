// The commands of the protocol, and how a line is read as one.

pub type Command = read_hoses

pub type BadLine = unknown_command

pub fn parse(line: Str) -> Command {
  match line.lower_ascii().words().list() {
    ["read"] => :read_hoses
    else => fail BadLine.unknown_command
  }
}
