import cli

// Watches an application save, and shows when the document is at risk and when it's safe to read.
data Options {}

Options is cli.Cli {}

fn main() -> u8 {
  _ = cli.read<Options>("how-it-saves") catch e { return cli.report(e) }
  0
}
