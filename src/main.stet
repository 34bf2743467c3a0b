import cli
import ./bay { Shape, StackCount, TierCount }

// Finds the stacking rule that causes the least digging in a container bay.
data Options {
  stacks: StackCount = 6,  // stacks in the bay
  tiers: TierCount = 5,    // the height limit of a stack
}

Options is cli.Cli

fn main() -> u8 {
  options = cli.read<Options>("stacktrials") catch e { return cli.report(e) }
  shape = Shape { stacks: options.stacks, tiers: options.tiers }
  Console.print("The bay can work with {shape.capacity()} containers in its {shape.slots()} slots.")
  0
}
