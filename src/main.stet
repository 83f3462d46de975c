// harbor-lights HARBOR FOLDER [--fog FOG] [--within TIME]
import cli
import file_changes { SaveOptions }
import io
import system
import ./chart
import ./collision
import ./entries { Mistake }
import ./fog { Fog }
import ./harbor_file
import ./lesson { Lesson }
import ./sheets
import ./ticks { Tick }
import ./view

// Reads the description in HARBOR, and saves a lesson on its lights in FOLDER.
data Options {
  harbor: cli.File,
  folder: cli.File,
  fog: Fog?,          // clear, haze, mist, fog, thick, or a visibility such as 0.5M
  limit: TimeLimit?,  // skip the waiting, to fit the lesson into a time such as 5:00
}

Options is cli.Cli {
  harbor as "HARBOR", folder as "FOLDER", fog as "--fog FOG", limit as "--within TIME"
}

data TimeLimit { ticks: Tick }

TimeLimit is Shown {
  fn text(self) -> Text { ticks.as_clock(@ticks) }
}

TimeLimit is FromText {
  misfit = "must be a time from 0:01 to 240:00"

  fn read(text: Str) -> TimeLimit? {
    time = try entries.clock_time(text)
    if time == 0 { none } else { TimeLimit { ticks: time } }
  }
}

table Output | file_name: Str {
  view       | "view.svg"
  chart      | "chart.svg"
  questions  | "questions.txt"
  answers    | "answers.txt"
}

fn Output.contents(self, plan: Lesson) -> Text {
  match self {
    :view => view.draw(plan)
    :chart => chart.draw(plan)
    :questions => sheets.questions(plan)
    :answers => sheets.answers(plan)
  }
}

// The old files go once all the new ones are written, and before any is put in place. So however
// this ends, the folder never has files of two lessons.
fn save(plan: Lesson, folder: io.Folder) {
  proved require collision.misses_lights(plan.harbor)

  _lock = folder.lock()
  file_changes.save_many((edit batch) => {
    // The view is last because it's the largest, and a batch that's over 64 MiB waits no longer.
    for output in reverse Output.all {
      batch.stage(
        folder,
        output.file_name,
        SaveOptions { mode: 0o666 },
        add => add(output.contents(plan)),
      )
    }

    for output in Output.all { folder.remove(output.file_name) }
  })
}

fn run(options: Options) {
  source = options.harbor.path()
  folder = options.folder.path()
  var harbor = harbor_file.parse(io.read_text(source))
  if options.fog is some(chosen) { harbor.fog = chosen }

  for output in Output.all {
    if io.is_same_file(source, "{folder}/{output.file_name}") {
      fail Mistake {
        line: none,
        message: "saving {output.file_name} would replace the harbor's file",
      }
    }
  }

  collision.check_lights(harbor)  // Every other refusal of the harbor comes first.
  var plan = lesson.prepare(harbor)
  var questions = plan.exercises.size.with_noun("question", "questions")
  if options.limit is some(limit) {
    plan = lesson.shorten(plan, limit.ticks)
    questions = "{plan.exercises.size} of {questions} in {ticks.as_clock(plan.reel.length())}"
  }

  io.make_folders(folder)
  save(plan, io.Folder.open_to_edit(folder))

  seen = plan.traces.count(trace => not plan.appearances(trace).is_empty())
  lights = plan.traces.size.with_noun("light", "lights")
  Console.print("{plan.harbor.name}: {seen} of {lights} seen, {questions}")
}

fn main() -> u8 {
  options = cli.read<Options>("harbor-lights") catch e { return cli.report(e) }
  run(options) catch failure {
    return match failure {
      Mistake(mistake) => {
        place: Text = if mistake.line is some(line) { "line {line}: " } else { "" }
        io.report(1, "harbor-lights: {system.unquoted_line(place + mistake.message)}")
      }
      io.Error(reason) => io.report(2, "harbor-lights: {reason}")
    }
  }

  0
}
