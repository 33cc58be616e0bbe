// A Modbus TCP server for a flour mill's tempering line. README.md has the register map.

import cli
import net
import tasks
import ./crowd
import ./mill { Limits, Mill, Setpoints }
import ./moisture { Reading }
import ./registers { Device }
import ./talk { Shared }
import ./units { KilogramsPerHour, LitersPerHour, Percent }

// **One way in.** Nothing reads or changes the mill except to answer a frame.
claim never uses Shared except [talk.serve_frame]
claim never uses Shared except [Shared.answer]
claim never uses Mill.change except [Device.answer]

// **The mill's own limits.** There's only one device, and it starts as the command line says.
claim before Device.new(mill, fixed_moisture) {
  not Device.new called and any cli.read<Options>(_, _, _, _, _) returned options {
    options.describe(mill) and fixed_moisture == options.fixed_moisture
  }
}

// Serves a flour mill's wheat moisture and tempering setpoints over Modbus TCP.
data Options is cli.Cli {
  listen: net.Address,  // where control panels connect
  min_target: Percent,  // the lowest target moisture allowed, in percent
  max_target: Percent,  // the highest target moisture allowed
  start_target: Percent?,  // the target moisture to start with (the lowest by default)
  min_dosing: LitersPerHour,  // the lowest dosing rate allowed, in liters an hour
  max_dosing: LitersPerHour,  // the highest dosing rate allowed
  start_dosing: LitersPerHour?,  // the dosing rate to start with (the lowest by default)
  max_flow: KilogramsPerHour = 100_000,  // the highest wheat flow allowed, in kilograms an hour
  fixed_moisture: Reading?,  // holds the moisture reading still at this, for commissioning
}
  where min_target <= max_target, "--min-target is above --max-target",
    min_dosing <= max_dosing, "--min-dosing is above --max-dosing"

// Whether a mill has exactly the limits and starting values that these options give, in manual.
spec fn Options.describe(self, mill: Mill) -> Bool {
  mill.limits.min.target_moisture == @min_target
    and mill.limits.max.target_moisture == @max_target
    and mill.limits.min.dosing_rate == @min_dosing
    and mill.limits.max.dosing_rate == @max_dosing
    and mill.limits.min.wheat_flow == 0
    and mill.limits.max.wheat_flow == @max_flow
    and mill.target_moisture == (@start_target else @min_target)
    and mill.dosing == :manual(@start_dosing else @min_dosing)
    and mill.wheat_flow == 0
}

fn Options.mill(self) -> Mill {
  // **Starting.** Only a starting value outside its limits is refused.
  claim if succeeds { @describe(result) }
  claim fails
    == ((@start_target is some(target) and (target < @min_target or target > @max_target))
      or (@start_dosing is some(rate) and (rate < @min_dosing or rate > @max_dosing)))

  limits = Limits {
    min: Setpoints { target_moisture: @min_target, dosing_rate: @min_dosing, wheat_flow: 0 },
    max: Setpoints {
      target_moisture: @max_target,
      dosing_rate: @max_dosing,
      wheat_flow: @max_flow,
    },
  }

  start = Setpoints {
    target_moisture: @start_target else @min_target,
    dosing_rate: @start_dosing else @min_dosing,
    wheat_flow: 0,
  }

  Mill.of(limits, start)
    else fail cli.invalid("tempering", "--start-target or --start-dosing is outside its limits")
}

// The exit code is 2 for a bad option, and 1 for any other failure.
fn main() {
  // **No other refusal.** Once the options have been read, only `Options.mill` refuses them.
  claim if fails { cli.read<Options> failed _ or Options.mill failed _ }

  run(max_connections: none)
}

// Only tests set `max_connections`, so that a few connections can fill the server.
fn run(max_connections: Int?) {
  options = cli.read<Options>("tempering")
  with Shared = Device(options.mill(), options.fixed_moisture) {
    has_listened = crowd.serve(options.listen, max_connections, port => announce(options, port))
    if not has_listened { tasks.quit(1) }
  }
}

fn announce(options: Options, port: Int) {
  if options.min_dosing > 0 {
    Log.line("warning: the stop button won't work, because --min-dosing is above 0")
  }

  Console.line("listening on {options.listen.line_with_port(port)}")
}
