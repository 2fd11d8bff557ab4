// The command. Only this module reads or writes anything.
import cli
import io
import printf
import system
import ./animation { Speed }
import ./entry { Mistake }
import ./picture
import ./race { Race }
import ./report
import ./sheet

const bad_sheet = 1
const bad_command = 2
const lost_output = 3

// Rebuilds a swimming race from the stopwatch times at each wall, as an animated SVG.
data Options {
  sheet: cli.File,     // the time sheet
  out: cli.File?,      // save to this file (default: standard output)
  speed: Speed = 1.0,  // play N times faster than life
  results: Bool,       // write the result and the splits as text instead
  legs: Bool,          // write each relay swimmer's own time and place as text instead
} where not (legs and results), "--legs and --results can't be used together"

Options is cli.Cli {
  sheet as "SHEET", out as "-o --out FILE", speed as "--speed N"
}

fn main() -> u8 {
  options = cli.read<Options>("race-replay") catch e { return cli.report(e) }
  text = {
    if options.out is some(out) and io.is_same_file(options.sheet.path(), out.path()) {
      return stop(bad_command, "--out would overwrite the time sheet")
    }

    io.read_text(options.sheet.path())
  } catch e {
    return stop(bad_command, "{e}")
  }

  race = Race(sheet.parse(text)) catch mistake { return stop(bad_sheet, describe(mistake)) }
  if options.legs and not race.event.is_relay() {
    return stop(bad_command, "--legs needs a relay, and this sheet isn't one")
  }

  warn_of_untimed_entries(race)
  warn_of_doubts(race)

  output = if options.results {
    report.render(race)
  } else if options.legs {
    report.render_legs(race)
  } else {
    picture.render(race, options.speed)
  }

  io.save_or_print(options.out?.path(), add => add(output)) catch e {
    return stop(lost_output, "{e}")
  }

  0
}

fn warn_of_untimed_entries(race: Race) {
  for entry in race.entries {
    if not entry.is_timed() and entry.ruling is none {
      warn(entry.line, entry.name, "no time was recorded")
    }
  }
}

fn warn_of_doubts(race: Race) {
  for lane in race.all_swims() {
    for doubt in lane.doubts {
      leg = lane.entry.leg_at(race.event, doubt.length)
      warn(leg.line, leg.swimmer, doubt.message)
    }
  }
}

fn warn(line: Int, name: Str, message: Str) {
  io.print_error("race-replay: line {line}: check {printf.replace_control_chars(name)}: {message}")
}

fn describe(mistake: Mistake) -> Text {
  if mistake.line is some(line) { "line {line}: {mistake.message}" } else { mistake.message }
}

fn stop(exit_code: u8, message: Str) -> u8 {
  io.report(exit_code, "race-replay: {system.unquoted_line(message)}")
}
