import server/scenarios { CommandResult, run_command }

// The same command line, as cli.read takes it.
type FileCommand =
  | sweep(movement: cli.File, SweepOptions)
  | chime(movement: cli.File, time: Text, ChimeOptions)

FileCommand is cli.Cli

fn show(file: Str, time: Str, options: Str) { Console.print("{file} | {time} | {options}") }

fn main_with_files() -> u8 {
  command = cli.read<FileCommand>("repeater") catch e { return cli.report(e) }
  match command {
    :sweep(file, options) => show(file.text(), "", "{options}")
    :chime(file, time, options) => show(file.text(), time, "{options}")
  }

  0
}

fn main_with_names() -> u8 {
  args = Env.args()
  command = read_command(args.map(arg => arg[..])) catch e { return cli.report(e) }
  match command {
    :sweep(file, options) => show(file, "", "{options}")
    :chime(file, time, options) => show(file, time, "{options}")
  }

  0
}

test "a command line is read or refused just as cli.read does it" with scenarios {
  var lines = List<Text>()
  for file in ["watch", "''", "-", "-15", "-.5", "-10%", "'- a'", "-x", "-- -1", "-- -"] {
    for form in [
      "sweep FILE",
      "sweep FILE --all",
      "sweep FILE --x",
      "sweep FILE more",
      "sweep --tolerance -1 FILE",
      "sweep --play slide=1 --play=hour-cam=-1 FILE",
      "sweep --play slide FILE",
      "sweep --play FILE",
      "chime FILE",
      "chime FILE -1:00",
      "chime FILE 1:00 --slack slide=-1 --slack a=b=c",
      "chime --pull x FILE 1:00",
      "chime --slack slide FILE 1:00",
      "chime --pull=5 --slack=slide=0 FILE 1:00",
      "chime FILE 1:00 --play slide=1 --slack slide=-1",
      "chime --play slide FILE 1:00",
    ] {
      lines.push(form.replace("FILE", file))
    }
  }

  var expected = List<CommandResult>()
  scenarios.run(main_with_files, autostart: false, () => {
    for line in lines { expected.push(run_command(line)) }
  })

  scenarios.run(main_with_names, autostart: false, () => {
    for index, line in lines { expect run_command(line) == expected[index] }
  })
}
