import server/scenarios { CommandResult, run_command }
import ./main

// The same command line, as cli.read takes it.
type FileCommand =
  | sweep(movement: cli.File, SweepOptions)
  | chime(movement: cli.File, time: Text, ChimeOptions)

FileCommand is cli.Cli

fn show(file: Str, time: Str, options: Str) { Console.print("{file} | {time} | {options}") }

fn main_with_files() -> u8 {
  command = cli.read<FileCommand>("repeater") catch e { return cli.report(e) }
  match command {
    :sweep(file, options) => show(file.text(), "", "{options}")
    :chime(file, time, options) => show(file.text(), time, "{options}")
  }

  0
}

fn main_with_names() -> u8 {
  args = Env.args()
  words = args.map(arg => arg[..])
  command = read_command(words) catch e { return main.refuse(:misuse(e), words) }
  match command {
    :sweep(file, options) => show(file, "", "{options}")
    :chime(file, time, options) => show(file, time, "{options}")
  }

  0
}

test "a command line is read or refused just as cli.read does it, but a bad value comes first"
    with scenarios {
  // Each line, and the one that cli.read answers in the same way.
  var lines = List<(Text, Text)>()
  for file in ["watch", "''", "-", "-15", "-.5", "-10%", "'- a'", "-x", "-- -1", "-- -"] {
    for form in [
      "sweep FILE",
      "sweep FILE --all",
      "sweep FILE --x",
      "sweep FILE more",
      "sweep --play slide=1 --play=hour-cam=-1 FILE",
      "chime FILE",
      "chime FILE -1:00",
      "chime FILE 1:00 --slack slide=-1 --slack a=1",
      "chime --pull=5 --slack=slide=0 FILE 1:00",
      "chime FILE 1:00 --play slide=1 --slack slide=-1",
    ] {
      lines.push((form.replace("FILE", file), form.replace("FILE", file)))
    }

    // These are refused as they would be with a good file. -x is an unknown option, and no file.
    for form in [
      "sweep --tolerance -1 FILE",
      "sweep --play slide FILE",
      "chime --pull x FILE 1:00",
      "chime --slack slide FILE 1:00",
      "chime --play slide FILE 1:00",
    ] {
      good = if file == "-x" { file } else { "watch" }
      lines.push((form.replace("FILE", file), form.replace("FILE", good)))
    }

    lines.push(("sweep --play {file}", "sweep --play {file} watch"))
  }

  lines.push(("chime watch 1:00 --slack a=b=c", "chime watch 1:00 --slack a=b=c"))

  var expected = List<CommandResult>()
  scenarios.run(main_with_files, autostart: false, () => {
    for (_, alike) in lines { expected.push(run_command(alike)) }
  })

  scenarios.run(main_with_names, autostart: false, () => {
    for index, (line, _) in lines { expect run_command(line) == expected[index] }
  })
}
